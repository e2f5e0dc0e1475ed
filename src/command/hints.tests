// The lines that the report prints only for some rooms.
import random
import server/scenarios { read_file, run_command }
import ../main { with_layout }
import ./reports { report_of, success }
import ./rooms { flat_room, polar, stands }

test "three speakers near ear height are told about --horizon" with scenarios {
  layout_text = polar(["A,10,0,3,no", "B,115,20,4,no", "C,-130,-20,3.5,no", "top,0,80,3,yes"])
  with_layout(layout_text, () => {
    expect run_command("room.csv --out out") == success([
      "Speakers: 3 playing, 1 muted",
      "Order: lowered from 3 to 0, as there are too few speakers. Order 1 needs 4.",
      "  The speakers are all near ear height. With --horizon they carry order 1.",
      "All around:",
      "  Direction: off by 90.0° on average, 180.0° at worst",
      "  Focus: spread over 84.1° on average, 84.1° at worst (order 0's ideal is 90.0°)",
      "  Loudness: within 0.00 dB",
      "  Coverage: under 1% good, 2% fair, 97% poor",
      "  Weak at azimuth -87°, elevation 0°: off by 179.9°, spread over 84.1°",
      "Best spot for one more speaker: azimuth -85°, elevation 59°",
      "With it, at order 1:",
      "  Direction: off by 20.4° on average, 180.0° at worst",
      "  Focus: spread over 57.3° on average, 89.9° at worst (order 1's ideal is 54.7°)",
      "  Loudness: within 0.11 dB",
      "  Coverage: 39% good, 25% fair, 36% poor",
    ])
  })
}

test "a room with a speaker at elevation 20.5° isn't told about --horizon" with scenarios {
  layout_text = polar(["A,10,0,3,no", "B,115,20.5,4,no", "C,-130,-20,3.5,no", "top,0,80,3,yes"])
  with_layout(layout_text, () => {
    expect run_command("room.csv --out out") == success([
      "Speakers: 3 playing, 1 muted",
      "Order: lowered from 3 to 0, as there are too few speakers. Order 1 needs 4.",
      "All around:",
      "  Direction: off by 90.0° on average, 180.0° at worst",
      "  Focus: spread over 84.2° on average, 84.2° at worst (order 0's ideal is 90.0°)",
      "  Loudness: within 0.00 dB",
      "  Coverage: under 1% good, 2% fair, 97% poor",
      "  Weak at azimuth -87°, elevation -2°: off by 179.5°, spread over 84.2°",
      "Best spot for one more speaker: azimuth -85°, elevation 59°",
      "With it, at order 1:",
      "  Direction: off by 20.6° on average, 180.0° at worst",
      "  Focus: spread over 57.2° on average, 89.7° at worst (order 1's ideal is 54.7°)",
      "  Loudness: within 0.11 dB",
      "  Coverage: 38% good, 25% fair, 37% poor",
    ])
  })
}

test "a flat room isn't told about --horizon if that would give it no higher order" with scenarios {
  with_layout(polar(["A,10,0,3,no", "B,115,20,4,no", "C,-130,-20,3.5,no"]), () => {
    expect run_command("room.csv --out out --order 0") == success([
      "Speakers: 3 playing, 0 muted",
      "Order: 0",
      "All around:",
      "  Direction: off by 90.0° on average, 180.0° at worst",
      "  Focus: spread over 84.1° on average, 84.1° at worst (order 0's ideal is 90.0°)",
      "  Loudness: within 0.00 dB",
      "  Coverage: under 1% good, 2% fair, 97% poor",
      "  Weak at azimuth -87°, elevation 0°: off by 179.9°, spread over 84.1°",
      "Best spot for one more speaker: azimuth -86°, elevation 66°",
      "With it:",
      "  Direction: off by 90.0° on average, 180.0° at worst",
      "  Focus: spread over 76.7° on average, 76.7° at worst (order 0's ideal is 90.0°)",
      "  Loudness: within 0.00 dB",
      "  Coverage: under 1% good, 2% fair, 97% poor",
    ])
  })
}

test "the hint about --horizon is printed with --lowest too, but not with --horizon or in the map"
    with scenarios {
  (option, count) = each(("", 1), ("--lowest 0", 1), ("--horizon", 0))
  with_layout(stands, () => {
    expect run_command("room.csv -o out {option}".trim()).stdout.count("near ear height") == count
    expect read_file("out/map.svg")?.contains("near ear height") == false
  })
}

test "a spot below all the speakers comes with a hint about --lowest, and with its higher order"
    with scenarios {
  with_layout("name,x,y,z\na,2,0,1\nb,-1,2,1\nc,-1,-2,1", () => {
    hint = "  That's below all the others. If nothing can go so low, set --lowest.\n"
    expect run_command("room.csv -o out").stdout.contains("{hint}With it, at order 1:\n")
    expect not run_command("room.csv -o out --lowest 0").stdout.contains(hint)
  })
}

test "a good share that falls as the order rises is explained, but not in the map" with scenarios {
  with_layout(flat_room([40, -50, 130, -125]), () => {
    expect run_command("room.csv --out out --horizon") == success([
      "Speakers: 4 playing, 0 muted",
      "Order: lowered from 3 to 1, as there are too few speakers. Order 2 needs 5.",
      "On the horizon:",
      "  Direction: off by 0.9° on average, 2.1° at worst",
      "  Focus: spread over 47.2° on average, 52.6° at worst (order 1's ideal is 45.0°)",
      "  Loudness: within 0.62 dB, and 1.69 dB at any height",
      "  Coverage: 100% good, 0% fair, 0% poor",
      "Best spot for one more speaker: azimuth -178°, elevation 0°",
      "With it, at order 2:",
      "  Direction: off by 2.3° on average, 6.7° at worst",
      "  Focus: spread over 34.8° on average, 45.5° at worst (order 2's ideal is 30.0°)",
      "  Loudness: within 0.05 dB, and 0.51 dB at any height",
      "  Coverage: 80% good, 20% fair, 0% poor",
      "  Order 2 is judged more strictly. To compare at order 1, set --order 1.",
    ])

    expect read_file("out/map.svg")?.contains("strictly") == false
  })
}

test "a good share that rises with the order gets no line about stricter judging" with scenarios {
  with_layout(flat_room([35, -25, 100, -110]), () => {
    expect run_command("room.csv --out out --horizon") == success([
      "Speakers: 4 playing, 0 muted",
      "Order: lowered from 3 to 1, as there are too few speakers. Order 2 needs 5.",
      "On the horizon:",
      "  Direction: off by 10.4° on average, 32.1° at worst",
      "  Focus: spread over 48.8° on average, 75.4° at worst (order 1's ideal is 45.0°)",
      "  Loudness: within 0.58 dB, and 1.46 dB at any height",
      "  Coverage: 61% good, 9% fair, 30% poor",
      "  Weak at azimuth -160°, elevation 0°: off by 32.1°, spread over 62.9°",
      "  Weak at azimuth 149°, elevation 0°: off by 31.4°, spread over 62.6°",
      "Best spot for one more speaker: azimuth 174°, elevation 0°",
      "With it, at order 2:",
      "  Direction: off by 1.8° on average, 5.3° at worst",
      "  Focus: spread over 32.9° on average, 42.8° at worst (order 2's ideal is 30.0°)",
      "  Loudness: within 0.05 dB, and 0.51 dB at any height",
      "  Coverage: 93% good, 7% fair, 0% poor",
    ])
  })
}

// The shares that a report can print, from the least to the most.
fn rank_of_good(coverage: Str) -> Int {
  whole = List.filled_by(101, percent => "{percent}%")
  shares = whole[..1] + ["under 1%"] + whole[1..100] + ["over 99%"] + whole[100..]
  shares.find_where(share => coverage.starts_with("  Coverage: {share} good"))
    else panic("it's a share")
}

test "in any room, stricter judging is explained just if the order rises and the good share falls" (
  seed: u32,
) with scenarios {
  set_time_limit(120s)
  var rng = random.new(seed)

  // Most are one speaker short of an order, and even enough to do well without it.
  count = [2, 3, 3, 4, 4, 4, 6, 8][rng.below(8)]
  option: Str = if count is 3 | 8 and rng.below(3) > 0 { "--lowest 0" } else { "--horizon" }
  unevenness = [1, 10, 60][rng.below(3)]
  rows = List.filled_by(count, at => {
    "s{at},{at * 360 / count - rng.below(unevenness)},{rng.below(unevenness)},3,no"
  })

  with_layout(polar(rows), () => {
    printed = report_of("room.csv -o out {option} --order {1 + rng.below(3)}")
    (now, next) = (printed.figures, printed.promised)
    why = "  Order {next.order} is judged more strictly. To compare at order {now.order}, set --order {now.order}."
    if now.order != next.order
        and rank_of_good(next.coverage_line) < rank_of_good(now.coverage_line) {
      expect printed.strictness_hint == why
    } else {
      expect printed.strictness_hint is none
    }
  })
}
