// These tests run the real main on a simulated machine.
import random
import server/scenarios { CommandResult, check_concurrent, read_file, run_command, write_file }
import ./command/reports { Report, report_of, stereo_report, success }
import ./command/results { expect_old_results, old_results, write_old_results }
import ./command/rooms { anywhere, dome, flat_room, one_sided, pair, polar, room, shuffled, square }

pub fn with_layout(text: Str, scene: fn()) {
  scenarios.run(main, autostart: false, files: [("room.csv", text)], scene)
}

// Hangs a speaker at the spot that `before` names, and runs the command again with the same
// options. The speaker's row goes at `position`, or else last.
fn expect_promise_kept(
  before: Report,
  layout_text: Str,
  options: Str,
  distance: F64,
  position: Int? = none,
) {
  var rows = layout_text.lines()[1..].map(row => "{row}")
  added = "new,{before.spot.azimuth},{before.spot.elevation},{distance},no"
  rows.insert(position else rows.size, added)
  write_file("room.csv", polar(rows))
  expect report_of("room.csv -o out {options}").figures.lines == before.promised.lines
}

test "a speaker at the suggested spot gives what was promised" with scenarios {
  with_layout(room, () => {
    before = report_of("room.csv -o out")
    expect_promise_kept(before, room, options: "", distance: 6.0)
    expect before.promised.direction.mean < before.figures.direction.mean
  })
}

test "the promise holds at any distance, in any row, with --lowest and at a higher order"
    with scenarios {
  (layout_text, options) = each(
    (one_sided(), "--lowest -30"),
    (one_sided(), "--order 0"),
    (square.replace("d,-45,0,3,no", "d,-45,0,3,yes"), "--lowest 0"),
    (dome(), "--order 1 --lowest -10"),
  )

  with_layout(layout_text, () => {
    before = report_of("room.csv -o out {options}")
    expect_promise_kept(before, layout_text, options, distance: 0.4, position: 0)
  })
}

// The limits are about what the mirror image of each spot, under the floor, would give.
test "a room at ear height gets a spot overhead, which is as useful as one below" with scenarios {
  (layout_text, direction, spread, good) = each(
    (flat_room([0, 45, 90, 135, 180, -135, -90, -45]), 19.0, 42.5, 46.0),
    (flat_room([0, 30, -30, 110, -110]), 22.5, 55.7, 41.0),
  )

  with_layout("{layout_text}\nsub,0,-30,3,yes", () => {
    before = report_of("room.csv -o out")
    expect before.spot.elevation > 0.0
    expect before.promised.direction.mean <= direction
    expect before.promised.spread.mean <= spread
    expect before.promised.percents.good >= good
    expect_promise_kept(before, layout_text, options: "", distance: 3.0)
  })
}

test "the promise holds in the first row, where a sound has almost no direction" with scenarios {
  layout_text = flat_room([77, 65, 108, -87, 56, -28])
  with_layout(layout_text, () => {
    before = report_of("room.csv -o out")
    expect_promise_kept(before, layout_text, options: "", distance: 3.0, position: 0)
  })
}

test "a stereo pair is told to fill the gap straight behind" with scenarios {
  layout_text = """
    name,azimuth,elevation,distance,note
    L,30,0,3,"12"" cone, on a stand"
    R,-30,0,3,\"\"\"\"
    """

  with_layout(layout_text, () => {
    expect run_command("room.csv --out out") == stereo_report(muted: 0)
  })
}

test "at order 0, the spot is the widest gap among the speakers that play" with scenarios {
  raised = polar(["L,30,20,3,no", "R,-30,20,3,no"])
  one_muted = polar(["A,10,0,3,no", "B,70,0,4,no", "C,-140,-30,3,yes"])
  (layout_text, options, azimuth, elevation, is_below, spread) = each(
    (one_muted, "--order 0", -140.0, 0.0, false, 75.9),
    (raised, "", 180.0, -23.0, true, 75.2),
    (raised, "--lowest 0", 180.0, 0.0, false, 72.0),
    (polar(["L,90,60,3,no", "R,-90,60,3,no"]), "", 0.0, -90.0, true, 75.9),
  )

  with_layout(layout_text, () => {
    printed = report_of("room.csv --out out {options}")
    expect printed.weak_places.map(weak => (weak.azimuth, weak.elevation)) == [(azimuth, elevation)]
    expect printed.spot.line
      == "Best spot for one more speaker: azimuth {azimuth}°, elevation {elevation}°"
    expect (printed.lowest_hint is not none) == is_below
    expect printed.promised.spread.mean == spread
  })
}

test "the layout is never overwritten" with scenarios {
  path = each("out/decoder.csv", "out/map.svg", "out/with-spot.csv")
  with_layout(room, () => {
    write_file(path, room)
    expect run_command("{path} -o out")
      == CommandResult { exit_code: 2, stderr: "gains: the results would overwrite the layout\n" }
    expect read_file(path) == room
  })
}

test "with-spot.csv is refused as the layout for its own folder, and no result changes"
    with scenarios {
  with_layout(room, () => {
    expect run_command("room.csv -o out --order 0").exit_code == 0
    paths = ["out/decoder.csv", "out/map.svg", "out/with-spot.csv"]
    before = paths.map(path => read_file(path))
    expect run_command("out/with-spot.csv -o out --order 0").exit_code == 2
    expect paths.map(path => read_file(path)) == before
  })
}

test "with-spot.csv replaces an earlier file" with scenarios {
  with_layout(pair, () => {
    write_file("out/with-spot.csv", room)
    expect run_command("room.csv -o out").exit_code == 0
    expect read_file("out/with-spot.csv") == "{pair}\nextra,-2.236067977,0,0\n"
  })
}

test "a with-spot.csv that can't be replaced is reported, and the earlier results are left alone"
    with scenarios {
  with_layout(pair, () => {
    write_file("out/decoder.csv", "old decoder")
    write_file("out/map.svg", "old map")
    write_file("out/with-spot.csv/kept", "mine")
    result = run_command("room.csv -o out")
    expect result.exit_code == 3 and result.stdout == ""
    expect result.stderr.starts_with("gains: out/with-spot.csv: ")
    expect read_file("out/decoder.csv") == "old decoder"
    expect read_file("out/map.svg") == "old map"
    expect read_file("out/with-spot.csv/kept") == "mine"
  })
}

test "two runs into one folder act as if one ran after the other" with scenarios {
  set_time_limit(120s)
  with_layout(room, () => {
    write_file("pair.csv", pair)
    check_concurrent("pair.csv -o out", "room.csv -o out --order 0")
  })
}

// This runs only the saving, which is quick enough for every fault to be tried.
fn save_new_results() -> u8 {
  results = Results {
    decoder_csv: "new decoder",
    map_svg: "new map",
    with_spot_csv: "new layout",
    report: [],
  }

  save(results, "out", "room.csv") catch _ { return cannot_write }
  0
}

test "whatever fails, the decoder is whole, and the results beside it are its own" with scenarios {
  files = [("room.csv", room)] + old_results
  scenarios.run(save_new_results, autostart: false, files: files.map(x => (x.0, x.1.bytes)), () => {
    exit_code = simulate(() => run_command("").exit_code)
    (decoder_csv, map_svg) = (read_file("out/decoder.csv"), read_file("out/map.svg"))
    expect decoder_csv == "old decoder" or decoder_csv == "new decoder"
    expect map_svg is none or map_svg == decoder_csv?.replace("decoder", "map")
    if exit_code == 0 { expect map_svg == "new map" }

    with_spot_csv = read_file("out/with-spot.csv")
    expect with_spot_csv is none or with_spot_csv == decoder_csv?.replace("decoder", "layout")
    if exit_code == 0 { expect with_spot_csv == "new layout" }
  })
}

test "a folder that can't be made is reported" with scenarios {
  with_layout(room, () => {
    expect run_command("room.csv -o room.csv")
      == CommandResult { exit_code: 3, stderr: "gains: room.csv: it isn't a folder\n" }
  })
}

test "an option that's out of range is refused" with scenarios {
  option = each("--order=-1", "--sample-rate 0", "--speed-of-sound 0", "--lowest 1", "--order 1.5")
  with_layout(room, () => {
    expect run_command("room.csv -o out {option}").exit_code == 2
    expect read_file("out/decoder.csv") is none
  })
}

test "on the horizon, a stereo pair is told to fill the gap straight behind" with scenarios {
  with_layout(polar(["L,30,0,3,no", "R,-30,0,3,no"]), () => {
    expect run_command("room.csv --out out --horizon --order 0") == success([
      "Speakers: 2 playing, 0 muted",
      "Order: 0",
      "On the horizon:",
      "  Direction: off by 90.0° on average, 180.0° at worst",
      "  Focus: spread over 30.0° on average, 30.0° at worst (order 0's ideal is 90.0°)",
      "  Loudness: within 0.00 dB, and 0.00 dB at any height",
      "  Coverage: 6% good, 6% fair, 89% poor",
      "  Weak at azimuth 180°, elevation 0°: off by 180.0°, spread over 30.0°",
      "Best spot for one more speaker: azimuth 180°, elevation 0°",
      "With it:",
      "  Direction: off by 90.0° on average, 180.0° at worst",
      "  Focus: spread over 75.9° on average, 75.9° at worst (order 0's ideal is 90.0°)",
      "  Loudness: within 0.00 dB, and 0.00 dB at any height",
      "  Coverage: 6% good, 6% fair, 89% poor",
    ])
  })
}

test "on the horizon, the widest gap is by true angles, among the speakers that play"
    with scenarios {
  with_layout(polar(["A,0,0,3,no", "B,90,60,4,no", "C,-120,0,9,yes"]), () => {
    expect run_command("room.csv --out out --order 0 --horizon") == success([
      "Speakers: 2 playing, 1 muted",
      "Order: 0",
      "On the horizon:",
      "  Direction: off by 90.0° on average, 180.0° at worst",
      "  Focus: spread over 56.0° on average, 56.0° at worst (order 0's ideal is 90.0°)",
      "  Loudness: within 0.00 dB, and 0.00 dB at any height",
      "  Coverage: 6% good, 6% fair, 89% poor",
      "  Weak at azimuth -153°, elevation 0°: off by 179.6°, spread over 56.0°",
      "Best spot for one more speaker: azimuth -117°, elevation 0°",
      "With it:",
      "  Direction: off by 90.0° on average, 180.0° at worst",
      "  Focus: spread over 77.1° on average, 77.1° at worst (order 0's ideal is 90.0°)",
      "  Loudness: within 0.00 dB, and 0.00 dB at any height",
      "  Coverage: 6% good, 6% fair, 89% poor",
    ])
  })
}

test "--horizon with any --lowest is refused, and the earlier results are left alone"
    with scenarios {
  lowest = "--lowest {each("0", "-90", "-20", "5", "low")}"
  options: Text = each("--horizon {lowest}", "{lowest} --horizon")
  with_layout(square, () => {
    write_old_results()
    stderr = "gains: --horizon and --lowest can't be used together (see --help)\n"
    expect run_command("room.csv --out out {options}") == CommandResult { exit_code: 2, stderr }
    expect_old_results()
  })
}

test "on the horizon, the promise holds in any room and in any row" (seed: u32) with scenarios {
  set_time_limit(120s)
  var rng = random.new(seed)
  rows = anywhere(edit rng)
  options = "--horizon --order {rng.below(4)}"
  with_layout(polar(rows), () => {
    before = report_of("room.csv -o out {options}")
    position = rng.below(rows.size + 1)
    expect_promise_kept(before, polar(shuffled(rows, edit rng)), options, distance: 0.4, position)
  })
}

test "spare speakers are placed one by one, each from the last run's with-spot.csv" with scenarios {
  layout_text = "name,azimuth,elevation,distance\nL,40,0,3\nR,-20,30,4.25\n"
  with_layout(layout_text, () => {
    expect run_command("room.csv --out one --horizon --order 0") == success([
      "Speakers: 2 playing, 0 muted",
      "Order: 0",
      "On the horizon:",
      "  Direction: off by 90.0° on average, 180.0° at worst",
      "  Focus: spread over 36.0° on average, 36.0° at worst (order 0's ideal is 90.0°)",
      "  Loudness: within 0.00 dB, and 0.00 dB at any height",
      "  Coverage: 6% good, 6% fair, 89% poor",
      "  Weak at azimuth -168°, elevation 0°: off by 179.6°, spread over 36.0°",
      "Best spot for one more speaker: azimuth -177°, elevation 0°",
      "With it:",
      "  Direction: off by 90.0° on average, 180.0° at worst",
      "  Focus: spread over 77.5° on average, 77.5° at worst (order 0's ideal is 90.0°)",
      "  Loudness: within 0.00 dB, and 0.00 dB at any height",
      "  Coverage: 6% good, 6% fair, 89% poor",
    ])

    expect run_command("one/with-spot.csv --out two --horizon --order 0") == success([
      "Speakers: 3 playing, 0 muted",
      "Order: 0",
      "On the horizon:",
      "  Direction: off by 90.0° on average, 180.0° at worst",
      "  Focus: spread over 77.5° on average, 77.5° at worst (order 0's ideal is 90.0°)",
      "  Loudness: within 0.00 dB, and 0.00 dB at any height",
      "  Coverage: 6% good, 6% fair, 89% poor",
      "  Weak at azimuth -153°, elevation 0°: off by 179.9°, spread over 77.5°",
      "Best spot for one more speaker: azimuth -98°, elevation 0°",
      "With it:",
      "  Direction: off by 90.0° on average, 180.0° at worst",
      "  Focus: spread over 78.1° on average, 78.1° at worst (order 0's ideal is 90.0°)",
      "  Loudness: within 0.00 dB, and 0.00 dB at any height",
      "  Coverage: 6% good, 6% fair, 89% poor",
    ])

    expect run_command("two/with-spot.csv --out three --horizon --order 0") == success([
      "Speakers: 4 playing, 0 muted",
      "Order: 0",
      "On the horizon:",
      "  Direction: off by 90.0° on average, 180.0° at worst",
      "  Focus: spread over 78.1° on average, 78.1° at worst (order 0's ideal is 90.0°)",
      "  Loudness: within 0.00 dB, and 0.00 dB at any height",
      "  Coverage: 6% good, 6% fair, 89% poor",
      "  Weak at azimuth 122°, elevation 0°: off by 179.6°, spread over 78.1°",
      "Best spot for one more speaker: azimuth 112°, elevation 0°",
      "With it:",
      "  Direction: off by 90.0° on average, 180.0° at worst",
      "  Focus: spread over 87.2° on average, 87.2° at worst (order 0's ideal is 90.0°)",
      "  Loudness: within 0.00 dB, and 0.00 dB at any height",
      "  Coverage: 6% good, 6% fair, 89% poor",
    ])

    expect read_file("three/with-spot.csv")
      == "{layout_text}extra,-177,0,4.25\nextra 2,-98,0,4.25\nextra 3,112,0,4.25\n"
  })
}

test "a German spreadsheet in x, y and z gets its row in the same style" with scenarios {
  layout_text = [
    "Note;Z;Y;X;Name;Muted",
    "am Tresen;0,5;2;3;Bühne;no",
    ";1,5;-3;1;Tür;",
    `"kaputt; bleibt aus";0;0;-9;extra;yes`,
  ].join("\r\n")

  with_layout(layout_text, () => {
    expect run_command("room.csv --out one --order 0 --lowest 0") == success([
      "Speakers: 2 playing, 1 muted",
      "Order: 0",
      "From elevation 0° up:",
      "  Direction: off by 74.5° on average, 153.8° at worst",
      "  Focus: spread over 50.1° on average, 50.1° at worst (order 0's ideal is 90.0°)",
      "  Loudness: within 0.00 dB",
      "  Coverage: 2% good, 5% fair, 94% poor",
      "  Weak at azimuth 165°, elevation 0°: off by 153.8°, spread over 50.1°",
      "Best spot for one more speaker: azimuth 159°, elevation 0°",
      "With it:",
      "  Direction: off by 58.7° on average, 108.0° at worst",
      "  Focus: spread over 78.6° on average, 78.6° at worst (order 0's ideal is 90.0°)",
      "  Loudness: within 0.00 dB",
      "  Coverage: 2% good, 5% fair, 94% poor",
    ])

    expect read_file("one/with-spot.csv")
      == "{layout_text}\r\n;0;1,304479027;-3,398284048;extra 2;no\r\n"
    expect run_command("one/with-spot.csv --out two --order 0 --lowest 0") == success([
      "Speakers: 3 playing, 1 muted",
      "Order: 0",
      "From elevation 0° up:",
      "  Direction: off by 58.7° on average, 108.0° at worst",
      "  Focus: spread over 78.6° on average, 78.6° at worst (order 0's ideal is 90.0°)",
      "  Loudness: within 0.00 dB",
      "  Coverage: 2% good, 5% fair, 94% poor",
      "  Weak at azimuth -164°, elevation 0°: off by 108.0°, spread over 78.6°",
      "Best spot for one more speaker: azimuth 113°, elevation 75°",
      "With it:",
      "  Direction: off by 57.8° on average, 101.0° at worst",
      "  Focus: spread over 67.0° on average, 67.0° at worst (order 0's ideal is 90.0°)",
      "  Loudness: within 0.00 dB",
      "  Coverage: 2% good, 5% fair, 94% poor",
    ])
  })
}

test "the README's flat room gains a ninth speaker" with scenarios {
  layout_text = """
    name,azimuth,elevation,distance,muted,note
    stage,12,5,4.2,no,
    bar,55,12,3.6,no,
    pillar,100,-8,2.9,no,short stand
    cloakroom,148,15,3.8,no,
    door,-170,10,4.5,no,
    stairs,-118,0,3.4,no,
    window,-75,18,3.1,no,on the sill
    piano,-28,6,4.0,no,
    """

  with_layout("{layout_text}\n", () => {
    expect run_command("room.csv --out one --horizon") == success([
      "Speakers: 8 playing, 0 muted",
      "Order: 3",
      "On the horizon:",
      "  Direction: off by 0.4° on average, 1.2° at worst",
      "  Focus: spread over 24.9° on average, 27.1° at worst (order 3's ideal is 22.5°)",
      "  Loudness: within 0.02 dB, and 0.44 dB at any height",
      "  Coverage: 100% good, 0% fair, 0% poor",
      "Best spot for one more speaker: azimuth -72°, elevation 0°",
      "With it:",
      "  Direction: off by 0.4° on average, 1.1° at worst",
      "  Focus: spread over 24.1° on average, 27.1° at worst (order 3's ideal is 22.5°)",
      "  Loudness: within 0.02 dB, and 0.50 dB at any height",
      "  Coverage: 100% good, 0% fair, 0% poor",
    ])

    expect read_file("one/with-spot.csv") == "{layout_text}\nextra,-72,0,4.5,no,\n"
    expect run_command("one/with-spot.csv --out two --horizon") == success([
      "Speakers: 9 playing, 0 muted",
      "Order: 3",
      "On the horizon:",
      "  Direction: off by 0.4° on average, 1.1° at worst",
      "  Focus: spread over 24.1° on average, 27.1° at worst (order 3's ideal is 22.5°)",
      "  Loudness: within 0.02 dB, and 0.50 dB at any height",
      "  Coverage: 100% good, 0% fair, 0% poor",
      "Best spot for one more speaker: azimuth 146°, elevation 0°",
      "With it:",
      "  Direction: off by 0.3° on average, 1.1° at worst",
      "  Focus: spread over 23.6° on average, 27.0° at worst (order 3's ideal is 22.5°)",
      "  Loudness: within 0.01 dB, and 0.46 dB at any height",
      "  Coverage: 100% good, 0% fair, 0% poor",
    ])
  })
}

test "in any room in angles, with-spot.csv gives exactly what was promised" (seed: u32)
    with scenarios {
  set_time_limit(120s)
  var rng = random.new(seed), rows = anywhere(edit rng)
  rows.insert(rng.below(rows.size + 1), "extra,{rng.below(360)},0,20,yes")
  scope: Text = if rng.below(2) == 0 { "--horizon" } else { "--lowest={-45 * rng.below(3)}" }
  options = "{scope} --order {rng.below(3)}"
  with_layout(polar(rows), () => {
    first = report_of("room.csv -o one {options}")
    expect report_of("one/with-spot.csv -o two {options}").figures.lines == first.promised.lines
  })
}

test "a folder that ends in /. is written to, and its with-spot.csv is safe" with scenarios {
  layout_text = "name;\tazimuth;\televation;\tdistance\u{a0};\tnote\r\n \"L\" ;\t40;\t0;\t3;\t\"left; high\" \r\nR;\t-20;\t30;\t4,25;\t\r\n"
  with_layout(layout_text, () => {
    write_file("plain.csv", "name,azimuth,elevation,distance\nL,40,0,3\nR,-20,30,4.25\n")
    options = "--horizon --order 0"
    first = run_command("room.csv --out one/. {options}")
    expect first.exit_code == 0 and first == run_command("plain.csv --out plain {options}")

    expect run_command("one/with-spot.csv --out one/. {options}")
      == CommandResult { exit_code: 2, stderr: "gains: the results would overwrite the layout\n" }
    expect read_file("one/with-spot.csv") == "{layout_text}extra;-177;0;4,25;\r\n"

    second = run_command("one/with-spot.csv --out two/. {options}")
    expect second.exit_code == 0
    expect second == run_command("plain/with-spot.csv --out again {options}")
  })
}

// This runs only the saving, which is quick enough for every spelling to be tried.
fn save_to_named_folder() -> u8 {
  [folder] = Env.args() else return cannot_start
  results = Results { decoder_csv: "decoder", map_svg: "map", with_spot_csv: "layout", report: [] }
  save(results, folder, "room.csv") catch _ { return cannot_write }
  0
}

test "however a folder is spelled, it gets the results, whether or not it exists" with scenarios {
  start = each("", "./", "././", "there/../")
  (middle, end) = (each("/", "//", "/./"), each("", "/", "/.", "/./", "/./.", "//."))
  files = [("room.csv", room), (each("there/other", "a/b/map.svg"), "old"), ("there/kept", "old")]
  scenarios.run(
    save_to_named_folder,
    autostart: false,
    files: files.map(x => (x.0, x.1.bytes)),
    () => {
      expect run_command("{start}a{middle}b{end}").exit_code == 0
      expect read_file("a/b/decoder.csv") == "decoder"
      expect read_file("a/b/map.svg") == "map"
      expect read_file("a/b/with-spot.csv") == "layout"
    },
  )
}
