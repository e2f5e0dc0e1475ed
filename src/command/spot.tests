// Where the spot for one more speaker is, and that a speaker there gives what was promised.
import random
import server/scenarios { run_command, write_file }
import ../main { with_layout }
import ./reports { Report, report_of, stereo_report, success }
import ./rooms { anywhere, dome, flat_room, one_sided, polar, room, shuffled, square }

// Hangs a speaker at the spot that `before` names, and runs the command again with the same
// options. The speaker's row goes at `position`, or else last.
fn expect_promise_kept(
  before: Report,
  layout_text: Str,
  options: Str,
  distance: F64,
  position: Int? = none,
) {
  var rows = layout_text.lines()[1..].map(row => "{row}")
  added = "new,{before.spot.azimuth},{before.spot.elevation},{distance},no"
  rows.insert(position else rows.size, added)
  write_file("room.csv", polar(rows))
  expect report_of("room.csv -o out {options}").figures.lines == before.promised.lines
}

test "a speaker at the suggested spot gives what was promised" with scenarios {
  with_layout(room, () => {
    before = report_of("room.csv -o out")
    expect_promise_kept(before, room, options: "", distance: 6.0)
    expect before.promised.direction.mean < before.figures.direction.mean
  })
}

test "the promise holds at any distance, in any row, with --lowest and at a higher order"
    with scenarios {
  (layout_text, options) = each(
    (one_sided(), "--lowest -30"),
    (one_sided(), "--order 0"),
    (square.replace("d,-45,0,3,no", "d,-45,0,3,yes"), "--lowest 0"),
    (dome(), "--order 1 --lowest -10"),
  )

  with_layout(layout_text, () => {
    before = report_of("room.csv -o out {options}")
    expect_promise_kept(before, layout_text, options, distance: 0.4, position: 0)
  })
}

test "the promise holds in the first row, where a sound has almost no direction" with scenarios {
  layout_text = flat_room([77, 65, 108, -87, 56, -28])
  with_layout(layout_text, () => {
    before = report_of("room.csv -o out")
    expect_promise_kept(before, layout_text, options: "", distance: 3.0, position: 0)
  })
}

test "on the horizon, the promise holds in any room and in any row" (seed: u32) with scenarios {
  set_time_limit(120s)
  var rng = random.new(seed)
  rows = anywhere(edit rng)
  options = "--horizon --order {rng.below(4)}"
  with_layout(polar(rows), () => {
    before = report_of("room.csv -o out {options}")
    position = rng.below(rows.size + 1)
    expect_promise_kept(before, polar(shuffled(rows, edit rng)), options, distance: 0.4, position)
  })
}

// The limits are about what the mirror image of each spot, under the floor, would give.
test "a room at ear height gets a spot overhead, which is as useful as one below" with scenarios {
  (layout_text, direction, spread, good) = each(
    (flat_room([0, 45, 90, 135, 180, -135, -90, -45]), 19.0, 42.5, 46.0),
    (flat_room([0, 30, -30, 110, -110]), 22.5, 55.7, 41.0),
  )

  with_layout("{layout_text}\nsub,0,-30,3,yes", () => {
    before = report_of("room.csv -o out")
    expect before.spot.elevation > 0.0
    expect before.promised.direction.mean <= direction
    expect before.promised.spread.mean <= spread
    expect before.promised.percents.good >= good
    expect_promise_kept(before, layout_text, options: "", distance: 3.0)
  })
}

test "a stereo pair is told to fill the gap straight behind" with scenarios {
  layout_text = """
    name,azimuth,elevation,distance,note
    L,30,0,3,"12"" cone, on a stand"
    R,-30,0,3,\"\"\"\"
    """

  with_layout(layout_text, () => {
    expect run_command("room.csv --out out") == stereo_report(muted: 0)
  })
}

test "on the horizon, a stereo pair is told to fill the gap straight behind" with scenarios {
  with_layout(polar(["L,30,0,3,no", "R,-30,0,3,no"]), () => {
    expect run_command("room.csv --out out --horizon --order 0") == success([
      "Speakers: 2 playing, 0 muted",
      "Order: 0",
      "On the horizon:",
      "  Direction: off by 90.0° on average, 180.0° at worst",
      "  Focus: spread over 30.0° on average, 30.0° at worst (order 0's ideal is 90.0°)",
      "  Loudness: within 0.00 dB, and 0.00 dB at any height",
      "  Coverage: 6% good, 6% fair, 89% poor",
      "  Weak at azimuth 180°, elevation 0°: off by 180.0°, spread over 30.0°",
      "Best spot for one more speaker: azimuth 180°, elevation 0°",
      "With it:",
      "  Direction: off by 90.0° on average, 180.0° at worst",
      "  Focus: spread over 75.9° on average, 75.9° at worst (order 0's ideal is 90.0°)",
      "  Loudness: within 0.00 dB, and 0.00 dB at any height",
      "  Coverage: 6% good, 6% fair, 89% poor",
    ])
  })
}

test "at order 0, the spot is the widest gap among the speakers that play" with scenarios {
  raised = polar(["L,30,20,3,no", "R,-30,20,3,no"])
  one_muted = polar(["A,10,0,3,no", "B,70,0,4,no", "C,-140,-30,3,yes"])
  (layout_text, options, azimuth, elevation, is_below, spread) = each(
    (one_muted, "--order 0", -140.0, 0.0, false, 75.9),
    (raised, "", 180.0, -23.0, true, 75.2),
    (raised, "--lowest 0", 180.0, 0.0, false, 72.0),
    (polar(["L,90,60,3,no", "R,-90,60,3,no"]), "", 0.0, -90.0, true, 75.9),
  )

  with_layout(layout_text, () => {
    printed = report_of("room.csv --out out {options}")
    expect printed.weak_places.map(weak => (weak.azimuth, weak.elevation)) == [(azimuth, elevation)]
    expect printed.spot.line
      == "Best spot for one more speaker: azimuth {azimuth}°, elevation {elevation}°"
    expect (printed.lowest_hint is not none) == is_below
    expect printed.promised.spread.mean == spread
  })
}

test "on the horizon, the widest gap is by true angles, among the speakers that play"
    with scenarios {
  with_layout(polar(["A,0,0,3,no", "B,90,60,4,no", "C,-120,0,9,yes"]), () => {
    expect run_command("room.csv --out out --order 0 --horizon") == success([
      "Speakers: 2 playing, 1 muted",
      "Order: 0",
      "On the horizon:",
      "  Direction: off by 90.0° on average, 180.0° at worst",
      "  Focus: spread over 56.0° on average, 56.0° at worst (order 0's ideal is 90.0°)",
      "  Loudness: within 0.00 dB, and 0.00 dB at any height",
      "  Coverage: 6% good, 6% fair, 89% poor",
      "  Weak at azimuth -153°, elevation 0°: off by 179.6°, spread over 56.0°",
      "Best spot for one more speaker: azimuth -117°, elevation 0°",
      "With it:",
      "  Direction: off by 90.0° on average, 180.0° at worst",
      "  Focus: spread over 77.1° on average, 77.1° at worst (order 0's ideal is 90.0°)",
      "  Loudness: within 0.00 dB, and 0.00 dB at any height",
      "  Coverage: 6% good, 6% fair, 89% poor",
    ])
  })
}
