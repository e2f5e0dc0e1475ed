// Running the command again on the with-spot.csv that it wrote.
import random
import server/scenarios { read_file, run_command }
import ../main { with_layout }
import ./reports { report_of, success }
import ./rooms { anywhere, polar }

test "spare speakers are placed one by one, each from the last run's with-spot.csv" with scenarios {
  layout_text = "name,azimuth,elevation,distance\nL,40,0,3\nR,-20,30,4.25\n"
  with_layout(layout_text, () => {
    expect run_command("room.csv --out one --horizon --order 0") == success([
      "Speakers: 2 playing, 0 muted",
      "Order: 0",
      "On the horizon:",
      "  Direction: off by 90.0° on average, 180.0° at worst",
      "  Focus: spread over 36.0° on average, 36.0° at worst (order 0's ideal is 90.0°)",
      "  Loudness: within 0.00 dB, and 0.00 dB at any height",
      "  Coverage: 6% good, 6% fair, 89% poor",
      "  Weak at azimuth -168°, elevation 0°: off by 179.6°, spread over 36.0°",
      "Best spot for one more speaker: azimuth -177°, elevation 0°",
      "With it:",
      "  Direction: off by 90.0° on average, 180.0° at worst",
      "  Focus: spread over 77.5° on average, 77.5° at worst (order 0's ideal is 90.0°)",
      "  Loudness: within 0.00 dB, and 0.00 dB at any height",
      "  Coverage: 6% good, 6% fair, 89% poor",
    ])

    expect run_command("one/with-spot.csv --out two --horizon --order 0") == success([
      "Speakers: 3 playing, 0 muted",
      "Order: 0",
      "On the horizon:",
      "  Direction: off by 90.0° on average, 180.0° at worst",
      "  Focus: spread over 77.5° on average, 77.5° at worst (order 0's ideal is 90.0°)",
      "  Loudness: within 0.00 dB, and 0.00 dB at any height",
      "  Coverage: 6% good, 6% fair, 89% poor",
      "  Weak at azimuth -153°, elevation 0°: off by 179.9°, spread over 77.5°",
      "Best spot for one more speaker: azimuth -98°, elevation 0°",
      "With it:",
      "  Direction: off by 90.0° on average, 180.0° at worst",
      "  Focus: spread over 78.1° on average, 78.1° at worst (order 0's ideal is 90.0°)",
      "  Loudness: within 0.00 dB, and 0.00 dB at any height",
      "  Coverage: 6% good, 6% fair, 89% poor",
    ])

    expect run_command("two/with-spot.csv --out three --horizon --order 0") == success([
      "Speakers: 4 playing, 0 muted",
      "Order: 0",
      "On the horizon:",
      "  Direction: off by 90.0° on average, 180.0° at worst",
      "  Focus: spread over 78.1° on average, 78.1° at worst (order 0's ideal is 90.0°)",
      "  Loudness: within 0.00 dB, and 0.00 dB at any height",
      "  Coverage: 6% good, 6% fair, 89% poor",
      "  Weak at azimuth 122°, elevation 0°: off by 179.6°, spread over 78.1°",
      "Best spot for one more speaker: azimuth 112°, elevation 0°",
      "With it:",
      "  Direction: off by 90.0° on average, 180.0° at worst",
      "  Focus: spread over 87.2° on average, 87.2° at worst (order 0's ideal is 90.0°)",
      "  Loudness: within 0.00 dB, and 0.00 dB at any height",
      "  Coverage: 6% good, 6% fair, 89% poor",
    ])

    expect read_file("three/with-spot.csv")
      == "{layout_text}extra,-177,0,4.25\nextra 2,-98,0,4.25\nextra 3,112,0,4.25\n"
  })
}

test "a German spreadsheet in x, y and z gets its row in the same style" with scenarios {
  layout_text = [
    "Note;Z;Y;X;Name;Muted",
    "am Tresen;0,5;2;3;Bühne;no",
    ";1,5;-3;1;Tür;",
    `"kaputt; bleibt aus";0;0;-9;extra;yes`,
  ].join("\r\n")

  with_layout(layout_text, () => {
    expect run_command("room.csv --out one --order 0 --lowest 0") == success([
      "Speakers: 2 playing, 1 muted",
      "Order: 0",
      "From elevation 0° up:",
      "  Direction: off by 74.5° on average, 153.8° at worst",
      "  Focus: spread over 50.1° on average, 50.1° at worst (order 0's ideal is 90.0°)",
      "  Loudness: within 0.00 dB",
      "  Coverage: 2% good, 5% fair, 94% poor",
      "  Weak at azimuth 165°, elevation 0°: off by 153.8°, spread over 50.1°",
      "Best spot for one more speaker: azimuth 159°, elevation 0°",
      "With it:",
      "  Direction: off by 58.7° on average, 108.0° at worst",
      "  Focus: spread over 78.6° on average, 78.6° at worst (order 0's ideal is 90.0°)",
      "  Loudness: within 0.00 dB",
      "  Coverage: 2% good, 5% fair, 94% poor",
    ])

    expect read_file("one/with-spot.csv")
      == "{layout_text}\r\n;0;1,304479027;-3,398284048;extra 2;no\r\n"
    expect run_command("one/with-spot.csv --out two --order 0 --lowest 0") == success([
      "Speakers: 3 playing, 1 muted",
      "Order: 0",
      "From elevation 0° up:",
      "  Direction: off by 58.7° on average, 108.0° at worst",
      "  Focus: spread over 78.6° on average, 78.6° at worst (order 0's ideal is 90.0°)",
      "  Loudness: within 0.00 dB",
      "  Coverage: 2% good, 5% fair, 94% poor",
      "  Weak at azimuth -164°, elevation 0°: off by 108.0°, spread over 78.6°",
      "Best spot for one more speaker: azimuth 113°, elevation 75°",
      "With it:",
      "  Direction: off by 57.8° on average, 101.0° at worst",
      "  Focus: spread over 67.0° on average, 67.0° at worst (order 0's ideal is 90.0°)",
      "  Loudness: within 0.00 dB",
      "  Coverage: 2% good, 5% fair, 94% poor",
    ])
  })
}

test "the README's flat room gains a ninth speaker" with scenarios {
  layout_text = """
    name,azimuth,elevation,distance,muted,note
    stage,12,5,4.2,no,
    bar,55,12,3.6,no,
    pillar,100,-8,2.9,no,short stand
    cloakroom,148,15,3.8,no,
    door,-170,10,4.5,no,
    stairs,-118,0,3.4,no,
    window,-75,18,3.1,no,on the sill
    piano,-28,6,4.0,no,
    """

  with_layout("{layout_text}\n", () => {
    expect run_command("room.csv --out one --horizon") == success([
      "Speakers: 8 playing, 0 muted",
      "Order: 3",
      "On the horizon:",
      "  Direction: off by 0.4° on average, 1.2° at worst",
      "  Focus: spread over 24.9° on average, 27.1° at worst (order 3's ideal is 22.5°)",
      "  Loudness: within 0.02 dB, and 0.44 dB at any height",
      "  Coverage: 100% good, 0% fair, 0% poor",
      "Best spot for one more speaker: azimuth -72°, elevation 0°",
      "With it:",
      "  Direction: off by 0.4° on average, 1.1° at worst",
      "  Focus: spread over 24.1° on average, 27.1° at worst (order 3's ideal is 22.5°)",
      "  Loudness: within 0.02 dB, and 0.50 dB at any height",
      "  Coverage: 100% good, 0% fair, 0% poor",
    ])

    expect read_file("one/with-spot.csv") == "{layout_text}\nextra,-72,0,4.5,no,\n"
    expect run_command("one/with-spot.csv --out two --horizon") == success([
      "Speakers: 9 playing, 0 muted",
      "Order: 3",
      "On the horizon:",
      "  Direction: off by 0.4° on average, 1.1° at worst",
      "  Focus: spread over 24.1° on average, 27.1° at worst (order 3's ideal is 22.5°)",
      "  Loudness: within 0.02 dB, and 0.50 dB at any height",
      "  Coverage: 100% good, 0% fair, 0% poor",
      "Best spot for one more speaker: azimuth 146°, elevation 0°",
      "With it:",
      "  Direction: off by 0.3° on average, 1.1° at worst",
      "  Focus: spread over 23.6° on average, 27.0° at worst (order 3's ideal is 22.5°)",
      "  Loudness: within 0.01 dB, and 0.46 dB at any height",
      "  Coverage: 100% good, 0% fair, 0% poor",
    ])
  })
}

test "in any room in angles, with-spot.csv gives exactly what was promised" (seed: u32)
    with scenarios {
  set_time_limit(120s)
  var rng = random.new(seed), rows = anywhere(edit rng)
  rows.insert(rng.below(rows.size + 1), "extra,{rng.below(360)},0,20,yes")
  scope: Text = if rng.below(2) == 0 { "--horizon" } else { "--lowest={-45 * rng.below(3)}" }
  options = "{scope} --order {rng.below(3)}"
  with_layout(polar(rows), () => {
    first = report_of("room.csv -o one {options}")
    expect report_of("one/with-spot.csv -o two {options}").figures.lines == first.promised.lines
  })
}
