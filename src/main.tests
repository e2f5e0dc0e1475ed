// These tests run the real main on a simulated machine.
import csv
import random
import server/scenarios { CommandResult, check_concurrent, read_file, run_command, write_file }
import ./command/reports { Report, report_of, stereo_report, success }
import ./command/results {
  as_written, expect_old_results, map_panels, number, old_results, write_old_results,
}
import ./command/rooms {
  anywhere, dome, flat_room, hall, nearly_flat, one_sided, open_at_the_back, pair, polar, room,
  shuffled, square, stands,
}
import ./textbook

pub fn with_layout(text: Str, scene: fn()) {
  scenarios.run(main, autostart: false, files: [("room.csv", text)], scene)
}

test "too few speakers lower the order, and the command says so" with scenarios {
  with_layout(room, () => {
    printed = report_of("room.csv -o out --order 3")
    expect printed.speakers_line == "Speakers: 4 playing, 1 muted"
    expect printed.order_line
      == "Order: lowered from 3 to 1, as there are too few speakers. Order 2 needs 9."
  })
}

test "enough speakers keep the order" with scenarios {
  with_layout(room, () => {
    expect report_of("room.csv -o out --order 1").order_line == "Order: 1"
  })
}

// A figure that's printed to one place may be off by half of that. The rest is for the two grids.
const tolerance = 0.07

test "the report's figures are those of the written matrix" with scenarios {
  (layout_text, lowest) =
    each((room, -90), (one_sided(), -45), (hall(), -30), (dome(), -21), (dome(), -90))
  with_layout(layout_text, () => {
    printed = report_of("room.csv -o out --lowest={lowest}").figures
    speakers = as_written(layout_text)
    sounds = textbook.listen_all_around(speakers, lowest)
    mean_error = sounds.sum(sound => sound.area * sound.errors.direction)
    mean_spread = sounds.sum(sound => sound.area * sound.errors.spread)
    expect printed.direction.mean.is_near(mean_error, tolerance)
    expect printed.spread.mean.is_near(mean_spread, tolerance)

    worst_error = textbook.worst(speakers, sounds, lowest, errors => errors.direction)
    worst_spread = textbook.worst(speakers, sounds, lowest, errors => errors.spread)
    worst_loudness = textbook.worst(speakers, sounds, lowest, errors => errors.loudness.abs())
    expect printed.direction.worst.is_near(worst_error, tolerance)
    expect printed.spread.worst.is_near(worst_spread, tolerance)
    expect printed.loudness.is_near(worst_loudness, tolerance / 10.0)
  })
}

test "no sound that's spread over 85° or less is over 1° worse than \"at worst\"" (seed: u32)
    with scenarios {
  set_time_limit(120s)
  var rng = random.new(seed)
  (layout_text, lowest) = (nearly_flat(edit rng), [-90, 0, -rng.below(91)][rng.below(3)])
  with_layout(layout_text, () => {
    printed = report_of("room.csv -o out --lowest={lowest}")
    speakers = as_written(layout_text)
    all_around = textbook.listen_all_around(speakers, lowest)
    sounds = all_around + textbook.listen_closely(speakers, all_around, lowest)
    worst = textbook.worst(speakers, sounds, lowest, errors => {
      if errors.spread <= 85.0 { errors.direction } else { 0.0 }
    })

    expect worst <= printed.figures.direction.worst + 1.0
  })
}

test "\"at worst\" counts a sound that's just above the lowest elevation" with scenarios {
  layout_text = polar(["a,91,3,3,no", "b,58,10,3,no", "c,-151,8,3,no", "d,-1,3,3,no"])
  with_layout(layout_text, () => {
    printed = report_of("room.csv -o out --lowest -68")
    errors = textbook.listen(as_written(layout_text), -91.15, -67.4)
    expect errors.spread <= 85.0
    expect errors.direction <= printed.figures.direction.worst + 1.0
  })
}

fn expect_percents(printed: reports.Percents, heard: [F64; 3], allowance: F64) {
  for at, percent in [printed.good, printed.fair, printed.poor] {
    expect percent.is_near(heard[at], allowance)
  }
}

test "the coverage is that of the written matrix" with scenarios {
  (layout_text, lowest) = each((one_sided(), -45), (dome(), -90), (dome(), -35))
  with_layout(layout_text, () => {
    printed = report_of("room.csv -o out --lowest={lowest}")
    expect printed.heading
      == if lowest == -90 { "All around:" } else { "From elevation {lowest}° up:" }
    expect printed.figures.coverage_line.words().filter(word => not word.ends_with("%"))
      == ["Coverage:", "good,", "fair,", "poor"]

    speakers = as_written(layout_text)
    var percents = [0.0; 3]
    for sound in textbook.listen_all_around(speakers, lowest) {
      severity = textbook.severity(sound.errors, speakers)
      percents[[1.0, 2.0].count(limit => severity > limit)] += 100.0 * sound.area
    }

    // Half a percent is for rounding, and the rest for the two grids.
    expect_percents(printed.figures.percents, percents, 0.7)
    expect printed.figures.ideal_spread.is_near(textbook.ideal_spread(speakers), 0.05)
  })
}

test "the weak places are poor, worst first, and have the errors that are printed" with scenarios {
  (layout_text, lowest) =
    each((one_sided(), -45), (dome(), -90), (square.replace("a,45", "a,10"), 0))
  with_layout(layout_text, () => {
    printed = report_of("room.csv -o out --lowest={lowest}")
    places = printed.weak_places
    expect 1 <= places.size <= 3

    speakers = as_written(layout_text)
    var severities = List<F64>()
    for at, place in places {
      errors = textbook.listen(speakers, place.azimuth, place.elevation)
      severities.push(textbook.severity(errors, speakers))
      expect place.elevation >= F64(lowest)
      expect place.direction.is_near(errors.direction, 0.051)
      expect place.spread.is_near(errors.spread, 0.051)
      for other in places[..at] {
        expect textbook.degrees_apart(
          (place.azimuth, place.elevation),
          (other.azimuth, other.elevation),
        ) > 24.999
      }
    }

    for at, severity in severities {
      expect severity > 2.0
      expect severities[..at].all(earlier => earlier > severity - 1e-4)
    }
  })
}

// The legend's color for an error, where `good` is the top of its third band.
fn legend_color(size: F64, good: F64) -> Str {
  palette: List<Str> = ["#e3f1f7", "#bddfec", "#8cc3dc", "#fbd36b", "#e8703f", "#a8243a"]
  palette[[0.25, 0.5, 1.0, 2.0, 4.0].count(limit => size > limit * good)]
}

test "the map's colors are those of the written matrix" with scenarios {
  with_layout(one_sided(), () => {
    expect run_command("room.csv -o out --lowest -60").exit_code == 0
    panels = map_panels()
    speakers = as_written(one_sided())
    for azimuth in -171..180 by 38 {
      expect panels.all(panel => panel.color_at(azimuth, -71) == "#e6e6e6")
      for elevation in -59..90 by 18 {
        errors = textbook.listen(speakers, F64(azimuth), F64(elevation))
        (blur, loudness) = (errors.spread - 54.7356, errors.loudness.abs())
        worst = max(max(errors.direction, blur) / 10.0, loudness)
        expect panels.map(panel => panel.color_at(azimuth, elevation)) == [
          if worst <= 1.0 { "#bddfec" } else if worst <= 2.0 { "#fbd36b" } else { "#e8703f" },
          legend_color(errors.direction, 10.0),
          legend_color(blur, 10.0),
          legend_color(loudness, 1.0),
        ]
      }
    }
  })
}

test "the map marks the speakers and the spot that's printed, and has the same headings"
    with scenarios {
  (layout_text, lowest) = each((one_sided(), -90), (dome(), -20))
  with_layout(layout_text, () => {
    printed = report_of("room.csv -o out --lowest={lowest}")
    svg = read_file("out/map.svg") else ""
    for line in [printed.speakers_line, printed.order_line, printed.spot.line] {
      expect svg.contains(">{line}</text>")
    }

    panels = map_panels()
    expect panels.size == 4
    given = csv.rows(layout_text, ',')[1..]
    for panel in panels {
      expect panel.spot.is_at(printed.spot.azimuth, printed.spot.elevation)
      expect panel.speakers.size == given.size
      for row in given {
        marks = panel.speakers.filter(mark => mark.is_at(number(row[1]), number(row[2])))
        expect marks.size == 1
        expect marks[0].color == if row[4] == "yes" { "#ffffff" } else { "#222222" }
      }
    }
  })
}

// Hangs a speaker at the spot that `before` names, and runs the command again with the same
// options. The speaker's row goes at `position`, or else last.
fn expect_promise_kept(
  before: Report,
  layout_text: Str,
  options: Str,
  distance: F64,
  position: Int? = none,
) {
  var rows = layout_text.lines()[1..].map(row => "{row}")
  added = "new,{before.spot.azimuth},{before.spot.elevation},{distance},no"
  rows.insert(position else rows.size, added)
  write_file("room.csv", polar(rows))
  expect report_of("room.csv -o out {options}").figures.lines == before.promised.lines
}

test "a speaker at the suggested spot gives what was promised" with scenarios {
  with_layout(room, () => {
    before = report_of("room.csv -o out")
    expect_promise_kept(before, room, options: "", distance: 6.0)
    expect before.promised.direction.mean < before.figures.direction.mean
  })
}

test "the promise holds at any distance, in any row, with --lowest and at a higher order"
    with scenarios {
  (layout_text, options) = each(
    (one_sided(), "--lowest -30"),
    (one_sided(), "--order 0"),
    (square.replace("d,-45,0,3,no", "d,-45,0,3,yes"), "--lowest 0"),
    (dome(), "--order 1 --lowest -10"),
  )

  with_layout(layout_text, () => {
    before = report_of("room.csv -o out {options}")
    expect_promise_kept(before, layout_text, options, distance: 0.4, position: 0)
  })
}

// The limits are about what the mirror image of each spot, under the floor, would give.
test "a room at ear height gets a spot overhead, which is as useful as one below" with scenarios {
  (layout_text, direction, spread, good) = each(
    (flat_room([0, 45, 90, 135, 180, -135, -90, -45]), 19.0, 42.5, 46.0),
    (flat_room([0, 30, -30, 110, -110]), 22.5, 55.7, 41.0),
  )

  with_layout("{layout_text}\nsub,0,-30,3,yes", () => {
    before = report_of("room.csv -o out")
    expect before.spot.elevation > 0.0
    expect before.promised.direction.mean <= direction
    expect before.promised.spread.mean <= spread
    expect before.promised.percents.good >= good
    expect_promise_kept(before, layout_text, options: "", distance: 3.0)
  })
}

test "the promise holds in the first row, where a sound has almost no direction" with scenarios {
  layout_text = flat_room([77, 65, 108, -87, 56, -28])
  with_layout(layout_text, () => {
    before = report_of("room.csv -o out")
    expect_promise_kept(before, layout_text, options: "", distance: 3.0, position: 0)
  })
}

test "a stereo pair is told to fill the gap straight behind" with scenarios {
  layout_text = """
    name,azimuth,elevation,distance,note
    L,30,0,3,"12"" cone, on a stand"
    R,-30,0,3,\"\"\"\"
    """

  with_layout(layout_text, () => {
    expect run_command("room.csv --out out") == stereo_report(muted: 0)
  })
}

test "at order 0, the spot is the widest gap among the speakers that play" with scenarios {
  raised = polar(["L,30,20,3,no", "R,-30,20,3,no"])
  one_muted = polar(["A,10,0,3,no", "B,70,0,4,no", "C,-140,-30,3,yes"])
  (layout_text, options, azimuth, elevation, is_below, spread) = each(
    (one_muted, "--order 0", -140.0, 0.0, false, 75.9),
    (raised, "", 180.0, -23.0, true, 75.2),
    (raised, "--lowest 0", 180.0, 0.0, false, 72.0),
    (polar(["L,90,60,3,no", "R,-90,60,3,no"]), "", 0.0, -90.0, true, 75.9),
  )

  with_layout(layout_text, () => {
    printed = report_of("room.csv --out out {options}")
    expect printed.weak_places.map(weak => (weak.azimuth, weak.elevation)) == [(azimuth, elevation)]
    expect printed.spot.line
      == "Best spot for one more speaker: azimuth {azimuth}°, elevation {elevation}°"
    expect (printed.lowest_hint is not none) == is_below
    expect printed.promised.spread.mean == spread
  })
}

test "a spot below all the speakers comes with a hint about --lowest, and with its higher order"
    with scenarios {
  with_layout("name,x,y,z\na,2,0,1\nb,-1,2,1\nc,-1,-2,1", () => {
    hint = "  That's below all the others. If nothing can go so low, set --lowest.\n"
    expect run_command("room.csv -o out").stdout.contains("{hint}With it, at order 1:\n")
    expect not run_command("room.csv -o out --lowest 0").stdout.contains(hint)
  })
}

test "the layout is never overwritten" with scenarios {
  path = each("out/decoder.csv", "out/map.svg", "out/with-spot.csv")
  with_layout(room, () => {
    write_file(path, room)
    expect run_command("{path} -o out")
      == CommandResult { exit_code: 2, stderr: "gains: the results would overwrite the layout\n" }
    expect read_file(path) == room
  })
}

test "with-spot.csv is refused as the layout for its own folder, and no result changes"
    with scenarios {
  with_layout(room, () => {
    expect run_command("room.csv -o out --order 0").exit_code == 0
    paths = ["out/decoder.csv", "out/map.svg", "out/with-spot.csv"]
    before = paths.map(path => read_file(path))
    expect run_command("out/with-spot.csv -o out --order 0").exit_code == 2
    expect paths.map(path => read_file(path)) == before
  })
}

test "with-spot.csv replaces an earlier file" with scenarios {
  with_layout(pair, () => {
    write_file("out/with-spot.csv", room)
    expect run_command("room.csv -o out").exit_code == 0
    expect read_file("out/with-spot.csv") == "{pair}\nextra,-2.236067977,0,0\n"
  })
}

test "a with-spot.csv that can't be replaced is reported, and the earlier results are left alone"
    with scenarios {
  with_layout(pair, () => {
    write_file("out/decoder.csv", "old decoder")
    write_file("out/map.svg", "old map")
    write_file("out/with-spot.csv/kept", "mine")
    result = run_command("room.csv -o out")
    expect result.exit_code == 3 and result.stdout == ""
    expect result.stderr.starts_with("gains: out/with-spot.csv: ")
    expect read_file("out/decoder.csv") == "old decoder"
    expect read_file("out/map.svg") == "old map"
    expect read_file("out/with-spot.csv/kept") == "mine"
  })
}

test "two runs into one folder act as if one ran after the other" with scenarios {
  set_time_limit(120s)
  with_layout(room, () => {
    write_file("pair.csv", pair)
    check_concurrent("pair.csv -o out", "room.csv -o out --order 0")
  })
}

// This runs only the saving, which is quick enough for every fault to be tried.
fn save_new_results() -> u8 {
  results = Results {
    decoder_csv: "new decoder",
    map_svg: "new map",
    with_spot_csv: "new layout",
    report: [],
  }

  save(results, "out", "room.csv") catch _ { return cannot_write }
  0
}

test "whatever fails, the decoder is whole, and the results beside it are its own" with scenarios {
  files = [("room.csv", room)] + old_results
  scenarios.run(save_new_results, autostart: false, files: files.map(x => (x.0, x.1.bytes)), () => {
    exit_code = simulate(() => run_command("").exit_code)
    (decoder_csv, map_svg) = (read_file("out/decoder.csv"), read_file("out/map.svg"))
    expect decoder_csv == "old decoder" or decoder_csv == "new decoder"
    expect map_svg is none or map_svg == decoder_csv?.replace("decoder", "map")
    if exit_code == 0 { expect map_svg == "new map" }

    with_spot_csv = read_file("out/with-spot.csv")
    expect with_spot_csv is none or with_spot_csv == decoder_csv?.replace("decoder", "layout")
    if exit_code == 0 { expect with_spot_csv == "new layout" }
  })
}

test "a folder that can't be made is reported" with scenarios {
  with_layout(room, () => {
    expect run_command("room.csv -o room.csv")
      == CommandResult { exit_code: 3, stderr: "gains: room.csv: it isn't a folder\n" }
  })
}

test "an option that's out of range is refused" with scenarios {
  option = each("--order=-1", "--sample-rate 0", "--speed-of-sound 0", "--lowest 1", "--order 1.5")
  with_layout(room, () => {
    expect run_command("room.csv -o out {option}").exit_code == 2
    expect read_file("out/decoder.csv") is none
  })
}

test "on the horizon, a stereo pair is told to fill the gap straight behind" with scenarios {
  with_layout(polar(["L,30,0,3,no", "R,-30,0,3,no"]), () => {
    expect run_command("room.csv --out out --horizon --order 0") == success([
      "Speakers: 2 playing, 0 muted",
      "Order: 0",
      "On the horizon:",
      "  Direction: off by 90.0° on average, 180.0° at worst",
      "  Focus: spread over 30.0° on average, 30.0° at worst (order 0's ideal is 90.0°)",
      "  Loudness: within 0.00 dB, and 0.00 dB at any height",
      "  Coverage: 6% good, 6% fair, 89% poor",
      "  Weak at azimuth 180°, elevation 0°: off by 180.0°, spread over 30.0°",
      "Best spot for one more speaker: azimuth 180°, elevation 0°",
      "With it:",
      "  Direction: off by 90.0° on average, 180.0° at worst",
      "  Focus: spread over 75.9° on average, 75.9° at worst (order 0's ideal is 90.0°)",
      "  Loudness: within 0.00 dB, and 0.00 dB at any height",
      "  Coverage: 6% good, 6% fair, 89% poor",
    ])
  })
}

test "on the horizon, the widest gap is by true angles, among the speakers that play"
    with scenarios {
  with_layout(polar(["A,0,0,3,no", "B,90,60,4,no", "C,-120,0,9,yes"]), () => {
    expect run_command("room.csv --out out --order 0 --horizon") == success([
      "Speakers: 2 playing, 1 muted",
      "Order: 0",
      "On the horizon:",
      "  Direction: off by 90.0° on average, 180.0° at worst",
      "  Focus: spread over 56.0° on average, 56.0° at worst (order 0's ideal is 90.0°)",
      "  Loudness: within 0.00 dB, and 0.00 dB at any height",
      "  Coverage: 6% good, 6% fair, 89% poor",
      "  Weak at azimuth -153°, elevation 0°: off by 179.6°, spread over 56.0°",
      "Best spot for one more speaker: azimuth -117°, elevation 0°",
      "With it:",
      "  Direction: off by 90.0° on average, 180.0° at worst",
      "  Focus: spread over 77.1° on average, 77.1° at worst (order 0's ideal is 90.0°)",
      "  Loudness: within 0.00 dB, and 0.00 dB at any height",
      "  Coverage: 6% good, 6% fair, 89% poor",
    ])
  })
}

test "on the horizon, a lone speaker is spread by its elevation" with scenarios {
  with_layout(polar(["A,40,60,3,no", "B,160,0,3,yes", "C,-80,0,3,yes"]), () => {
    expect run_command("room.csv --out out --horizon") == success([
      "Speakers: 1 playing, 2 muted",
      "Order: lowered from 3 to 0, as there are too few speakers. Order 1 needs 3.",
      "On the horizon:",
      "  Direction: off by 90.0° on average, 180.0° at worst",
      "  Focus: spread over 60.0° on average, 60.0° at worst (order 0's ideal is 90.0°)",
      "  Loudness: within 0.00 dB, and 0.00 dB at any height",
      "  Coverage: 6% good, 6% fair, 89% poor",
      "  Weak at azimuth -140°, elevation 0°: off by 180.0°, spread over 60.0°",
      "Best spot for one more speaker: azimuth -140°, elevation 0°",
      "With it:",
      "  Direction: off by 90.0° on average, 180.0° at worst",
      "  Focus: spread over 75.5° on average, 75.5° at worst (order 0's ideal is 90.0°)",
      "  Loudness: within 0.00 dB, and 0.00 dB at any height",
      "  Coverage: 6% good, 6% fair, 89% poor",
    ])
  })
}

test "--horizon with any --lowest is refused, and the earlier results are left alone"
    with scenarios {
  lowest = "--lowest {each("0", "-90", "-20", "5", "low")}"
  options: Text = each("--horizon {lowest}", "{lowest} --horizon")
  with_layout(square, () => {
    write_old_results()
    stderr = "gains: --horizon and --lowest can't be used together (see --help)\n"
    expect run_command("room.csv --out out {options}") == CommandResult { exit_code: 2, stderr }
    expect_old_results()
  })
}

test "on the horizon, no sound is lost, and the figures are those of the written matrix" (seed: u32)
    with scenarios {
  set_time_limit(120s)
  var rng = random.new(seed)
  layout_text = polar(anywhere(edit rng))
  with_layout(layout_text, () => {
    printed = report_of("room.csv -o out --horizon")
    speakers = as_written(layout_text)
    heard = textbook.listen_on_horizon(speakers, 36_000)
    (figures, aim, focus) = (printed.figures, printed.figures.direction, printed.figures.spread)
    expect printed.horizon_hint is none

    // Where speakers cancel exactly, a sound has no direction for the textbook to measure.
    if heard.all(errors => errors.spread < 89.9) {
      expect aim.mean.is_near(heard.sum(errors => errors.direction) / 36_000.0, tolerance)
      expect heard.any(errors => errors.direction >= aim.worst - 1.0)
    }

    expect heard.all(errors => errors.spread > 85.0 or errors.direction <= aim.worst + 1.0)
    expect focus.mean.is_near(heard.sum(errors => errors.spread) / 36_000.0, tolerance)
    expect focus.worst.is_near(heard.map(errors => errors.spread).max() else 0.0, tolerance)

    on_horizon = heard.map(errors => errors.loudness.abs()).max() else 0.0
    all_around = textbook.listen_all_around(speakers, -90)
    at_any_height = textbook.worst(speakers, all_around, -90, errors => errors.loudness.abs())
    expect on_horizon <= 1.0 and figures.loudness.is_near(on_horizon, tolerance / 10.0)
    expect at_any_height <= 2.0
    expect figures.loudness_at_any_height?.is_near(at_any_height, tolerance / 10.0) == true
  })
}

test "on the horizon, the coverage and the weak places are those of the written matrix"
    with scenarios {
  layout_text = each(open_at_the_back(), one_sided())
  with_layout(layout_text, () => {
    printed = report_of("room.csv -o out --horizon")
    speakers = as_written(layout_text)
    var percents = [0.0; 3]
    for errors in textbook.listen_on_horizon(speakers, 10_000) {
      severity = textbook.severity_on_horizon(errors, speakers)
      percents[[1.0, 2.0].count(limit => severity > limit)] += 0.01
    }

    expect_percents(printed.figures.percents, percents, 0.55)

    places = printed.weak_places
    expect 1 <= places.size <= 3
    for place in places {
      errors = textbook.listen(speakers, place.azimuth, 0.0, drops_height: true)
      expect place.elevation == 0.0 and textbook.severity_on_horizon(errors, speakers) > 2.0
      expect place.direction.is_near(errors.direction, 0.051)
        and place.spread.is_near(errors.spread, 0.051)
    }
  })
}

test "the horizon's map has the colors of the written matrix, the speakers and the spot"
    with scenarios {
  with_layout(open_at_the_back(), () => {
    printed = report_of("room.csv -o out --horizon")
    panels = map_panels()
    speakers = as_written(open_at_the_back())
    for azimuth in -179..180 by 2 {
      // A border is drawn to about a tenth of a degree.
      expect [-0.1, 0.0, 0.1].any(beside => {
        errors = textbook.listen(speakers, F64(azimuth) + beside, 0.0, drops_height: true)
        worst = textbook.severity_on_horizon(errors, speakers)
        panels.map(panel => panel.color_on_horizon(F64(azimuth))) == [
          if worst <= 1.0 { "#bddfec" } else if worst <= 2.0 { "#fbd36b" } else { "#e8703f" },
          legend_color(errors.direction, 10.0),
          legend_color(errors.spread - 22.5, 10.0),
          legend_color(errors.loudness.abs(), 1.0),
        ]
      })
    }

    for panel in panels {
      expect panel.spot.is_seen_from_above_at(printed.spot.azimuth, 0.0)
      expect panel.speakers.size == 8
      for row in csv.rows(open_at_the_back(), ',')[1..] {
        marks =
          panel.speakers.filter(mark => mark.is_seen_from_above_at(number(row[1]), number(row[2])))
        expect marks.size == 1
        expect marks[0].color == if row[4] == "yes" { "#ffffff" } else { "#222222" }
      }
    }
  })
}

test "on the horizon, the promise holds in any room and in any row" (seed: u32) with scenarios {
  set_time_limit(120s)
  var rng = random.new(seed)
  rows = anywhere(edit rng)
  options = "--horizon --order {rng.below(4)}"
  with_layout(polar(rows), () => {
    before = report_of("room.csv -o out {options}")
    position = rng.below(rows.size + 1)
    expect_promise_kept(before, polar(shuffled(rows, edit rng)), options, distance: 0.4, position)
  })
}

test "three speakers near ear height are told about --horizon" with scenarios {
  layout_text = polar(["A,10,0,3,no", "B,115,20,4,no", "C,-130,-20,3.5,no", "top,0,80,3,yes"])
  with_layout(layout_text, () => {
    expect run_command("room.csv --out out") == success([
      "Speakers: 3 playing, 1 muted",
      "Order: lowered from 3 to 0, as there are too few speakers. Order 1 needs 4.",
      "  The speakers are all near ear height. With --horizon they carry order 1.",
      "All around:",
      "  Direction: off by 90.0° on average, 180.0° at worst",
      "  Focus: spread over 84.1° on average, 84.1° at worst (order 0's ideal is 90.0°)",
      "  Loudness: within 0.00 dB",
      "  Coverage: under 1% good, 2% fair, 97% poor",
      "  Weak at azimuth -87°, elevation 0°: off by 179.9°, spread over 84.1°",
      "Best spot for one more speaker: azimuth -85°, elevation 59°",
      "With it, at order 1:",
      "  Direction: off by 20.4° on average, 180.0° at worst",
      "  Focus: spread over 57.3° on average, 89.9° at worst (order 1's ideal is 54.7°)",
      "  Loudness: within 0.11 dB",
      "  Coverage: 39% good, 25% fair, 36% poor",
    ])
  })
}

test "a room with a speaker at elevation 20.5° isn't told about --horizon" with scenarios {
  layout_text = polar(["A,10,0,3,no", "B,115,20.5,4,no", "C,-130,-20,3.5,no", "top,0,80,3,yes"])
  with_layout(layout_text, () => {
    expect run_command("room.csv --out out") == success([
      "Speakers: 3 playing, 1 muted",
      "Order: lowered from 3 to 0, as there are too few speakers. Order 1 needs 4.",
      "All around:",
      "  Direction: off by 90.0° on average, 180.0° at worst",
      "  Focus: spread over 84.2° on average, 84.2° at worst (order 0's ideal is 90.0°)",
      "  Loudness: within 0.00 dB",
      "  Coverage: under 1% good, 2% fair, 97% poor",
      "  Weak at azimuth -87°, elevation -2°: off by 179.5°, spread over 84.2°",
      "Best spot for one more speaker: azimuth -85°, elevation 59°",
      "With it, at order 1:",
      "  Direction: off by 20.6° on average, 180.0° at worst",
      "  Focus: spread over 57.2° on average, 89.7° at worst (order 1's ideal is 54.7°)",
      "  Loudness: within 0.11 dB",
      "  Coverage: 38% good, 25% fair, 37% poor",
    ])
  })
}

test "a flat room isn't told about --horizon if that would give it no higher order" with scenarios {
  with_layout(polar(["A,10,0,3,no", "B,115,20,4,no", "C,-130,-20,3.5,no"]), () => {
    expect run_command("room.csv --out out --order 0") == success([
      "Speakers: 3 playing, 0 muted",
      "Order: 0",
      "All around:",
      "  Direction: off by 90.0° on average, 180.0° at worst",
      "  Focus: spread over 84.1° on average, 84.1° at worst (order 0's ideal is 90.0°)",
      "  Loudness: within 0.00 dB",
      "  Coverage: under 1% good, 2% fair, 97% poor",
      "  Weak at azimuth -87°, elevation 0°: off by 179.9°, spread over 84.1°",
      "Best spot for one more speaker: azimuth -86°, elevation 66°",
      "With it:",
      "  Direction: off by 90.0° on average, 180.0° at worst",
      "  Focus: spread over 76.7° on average, 76.7° at worst (order 0's ideal is 90.0°)",
      "  Loudness: within 0.00 dB",
      "  Coverage: under 1% good, 2% fair, 97% poor",
    ])
  })
}

test "the hint about --horizon is printed with --lowest too, but not with --horizon or in the map"
    with scenarios {
  (option, count) = each(("", 1), ("--lowest 0", 1), ("--horizon", 0))
  with_layout(stands, () => {
    expect run_command("room.csv -o out {option}".trim()).stdout.count("near ear height") == count
    expect read_file("out/map.svg")?.contains("near ear height") == false
  })
}

test "spare speakers are placed one by one, each from the last run's with-spot.csv" with scenarios {
  layout_text = "name,azimuth,elevation,distance\nL,40,0,3\nR,-20,30,4.25\n"
  with_layout(layout_text, () => {
    expect run_command("room.csv --out one --horizon --order 0") == success([
      "Speakers: 2 playing, 0 muted",
      "Order: 0",
      "On the horizon:",
      "  Direction: off by 90.0° on average, 180.0° at worst",
      "  Focus: spread over 36.0° on average, 36.0° at worst (order 0's ideal is 90.0°)",
      "  Loudness: within 0.00 dB, and 0.00 dB at any height",
      "  Coverage: 6% good, 6% fair, 89% poor",
      "  Weak at azimuth -168°, elevation 0°: off by 179.6°, spread over 36.0°",
      "Best spot for one more speaker: azimuth -177°, elevation 0°",
      "With it:",
      "  Direction: off by 90.0° on average, 180.0° at worst",
      "  Focus: spread over 77.5° on average, 77.5° at worst (order 0's ideal is 90.0°)",
      "  Loudness: within 0.00 dB, and 0.00 dB at any height",
      "  Coverage: 6% good, 6% fair, 89% poor",
    ])

    expect run_command("one/with-spot.csv --out two --horizon --order 0") == success([
      "Speakers: 3 playing, 0 muted",
      "Order: 0",
      "On the horizon:",
      "  Direction: off by 90.0° on average, 180.0° at worst",
      "  Focus: spread over 77.5° on average, 77.5° at worst (order 0's ideal is 90.0°)",
      "  Loudness: within 0.00 dB, and 0.00 dB at any height",
      "  Coverage: 6% good, 6% fair, 89% poor",
      "  Weak at azimuth -153°, elevation 0°: off by 179.9°, spread over 77.5°",
      "Best spot for one more speaker: azimuth -98°, elevation 0°",
      "With it:",
      "  Direction: off by 90.0° on average, 180.0° at worst",
      "  Focus: spread over 78.1° on average, 78.1° at worst (order 0's ideal is 90.0°)",
      "  Loudness: within 0.00 dB, and 0.00 dB at any height",
      "  Coverage: 6% good, 6% fair, 89% poor",
    ])

    expect run_command("two/with-spot.csv --out three --horizon --order 0") == success([
      "Speakers: 4 playing, 0 muted",
      "Order: 0",
      "On the horizon:",
      "  Direction: off by 90.0° on average, 180.0° at worst",
      "  Focus: spread over 78.1° on average, 78.1° at worst (order 0's ideal is 90.0°)",
      "  Loudness: within 0.00 dB, and 0.00 dB at any height",
      "  Coverage: 6% good, 6% fair, 89% poor",
      "  Weak at azimuth 122°, elevation 0°: off by 179.6°, spread over 78.1°",
      "Best spot for one more speaker: azimuth 112°, elevation 0°",
      "With it:",
      "  Direction: off by 90.0° on average, 180.0° at worst",
      "  Focus: spread over 87.2° on average, 87.2° at worst (order 0's ideal is 90.0°)",
      "  Loudness: within 0.00 dB, and 0.00 dB at any height",
      "  Coverage: 6% good, 6% fair, 89% poor",
    ])

    expect read_file("three/with-spot.csv")
      == "{layout_text}extra,-177,0,4.25\nextra 2,-98,0,4.25\nextra 3,112,0,4.25\n"
  })
}

test "a German spreadsheet in x, y and z gets its row in the same style" with scenarios {
  layout_text = [
    "Note;Z;Y;X;Name;Muted",
    "am Tresen;0,5;2;3;Bühne;no",
    ";1,5;-3;1;Tür;",
    `"kaputt; bleibt aus";0;0;-9;extra;yes`,
  ].join("\r\n")

  with_layout(layout_text, () => {
    expect run_command("room.csv --out one --order 0 --lowest 0") == success([
      "Speakers: 2 playing, 1 muted",
      "Order: 0",
      "From elevation 0° up:",
      "  Direction: off by 74.5° on average, 153.8° at worst",
      "  Focus: spread over 50.1° on average, 50.1° at worst (order 0's ideal is 90.0°)",
      "  Loudness: within 0.00 dB",
      "  Coverage: 2% good, 5% fair, 94% poor",
      "  Weak at azimuth 165°, elevation 0°: off by 153.8°, spread over 50.1°",
      "Best spot for one more speaker: azimuth 159°, elevation 0°",
      "With it:",
      "  Direction: off by 58.7° on average, 108.0° at worst",
      "  Focus: spread over 78.6° on average, 78.6° at worst (order 0's ideal is 90.0°)",
      "  Loudness: within 0.00 dB",
      "  Coverage: 2% good, 5% fair, 94% poor",
    ])

    expect read_file("one/with-spot.csv")
      == "{layout_text}\r\n;0;1,304479027;-3,398284048;extra 2;no\r\n"
    expect run_command("one/with-spot.csv --out two --order 0 --lowest 0") == success([
      "Speakers: 3 playing, 1 muted",
      "Order: 0",
      "From elevation 0° up:",
      "  Direction: off by 58.7° on average, 108.0° at worst",
      "  Focus: spread over 78.6° on average, 78.6° at worst (order 0's ideal is 90.0°)",
      "  Loudness: within 0.00 dB",
      "  Coverage: 2% good, 5% fair, 94% poor",
      "  Weak at azimuth -164°, elevation 0°: off by 108.0°, spread over 78.6°",
      "Best spot for one more speaker: azimuth 113°, elevation 75°",
      "With it:",
      "  Direction: off by 57.8° on average, 101.0° at worst",
      "  Focus: spread over 67.0° on average, 67.0° at worst (order 0's ideal is 90.0°)",
      "  Loudness: within 0.00 dB",
      "  Coverage: 2% good, 5% fair, 94% poor",
    ])
  })
}

test "the README's flat room gains a ninth speaker" with scenarios {
  layout_text = """
    name,azimuth,elevation,distance,muted,note
    stage,12,5,4.2,no,
    bar,55,12,3.6,no,
    pillar,100,-8,2.9,no,short stand
    cloakroom,148,15,3.8,no,
    door,-170,10,4.5,no,
    stairs,-118,0,3.4,no,
    window,-75,18,3.1,no,on the sill
    piano,-28,6,4.0,no,
    """

  with_layout("{layout_text}\n", () => {
    expect run_command("room.csv --out one --horizon") == success([
      "Speakers: 8 playing, 0 muted",
      "Order: 3",
      "On the horizon:",
      "  Direction: off by 0.4° on average, 1.2° at worst",
      "  Focus: spread over 24.9° on average, 27.1° at worst (order 3's ideal is 22.5°)",
      "  Loudness: within 0.02 dB, and 0.44 dB at any height",
      "  Coverage: 100% good, 0% fair, 0% poor",
      "Best spot for one more speaker: azimuth -72°, elevation 0°",
      "With it:",
      "  Direction: off by 0.4° on average, 1.1° at worst",
      "  Focus: spread over 24.1° on average, 27.1° at worst (order 3's ideal is 22.5°)",
      "  Loudness: within 0.02 dB, and 0.50 dB at any height",
      "  Coverage: 100% good, 0% fair, 0% poor",
    ])

    expect read_file("one/with-spot.csv") == "{layout_text}\nextra,-72,0,4.5,no,\n"
    expect run_command("one/with-spot.csv --out two --horizon") == success([
      "Speakers: 9 playing, 0 muted",
      "Order: 3",
      "On the horizon:",
      "  Direction: off by 0.4° on average, 1.1° at worst",
      "  Focus: spread over 24.1° on average, 27.1° at worst (order 3's ideal is 22.5°)",
      "  Loudness: within 0.02 dB, and 0.50 dB at any height",
      "  Coverage: 100% good, 0% fair, 0% poor",
      "Best spot for one more speaker: azimuth 146°, elevation 0°",
      "With it:",
      "  Direction: off by 0.3° on average, 1.1° at worst",
      "  Focus: spread over 23.6° on average, 27.0° at worst (order 3's ideal is 22.5°)",
      "  Loudness: within 0.01 dB, and 0.46 dB at any height",
      "  Coverage: 100% good, 0% fair, 0% poor",
    ])
  })
}

test "in any room in angles, with-spot.csv gives exactly what was promised" (seed: u32)
    with scenarios {
  set_time_limit(120s)
  var rng = random.new(seed), rows = anywhere(edit rng)
  rows.insert(rng.below(rows.size + 1), "extra,{rng.below(360)},0,20,yes")
  scope: Text = if rng.below(2) == 0 { "--horizon" } else { "--lowest={-45 * rng.below(3)}" }
  options = "{scope} --order {rng.below(3)}"
  with_layout(polar(rows), () => {
    first = report_of("room.csv -o one {options}")
    expect report_of("one/with-spot.csv -o two {options}").figures.lines == first.promised.lines
  })
}

test "speakers that play show over the muted ones at their points, and share their labels"
    with scenarios {
  cube = """
    name,x,y,z,muted
    FL up,2,2,1,no
    FR up,2,-2,1,no
    BL up,-2,2,1,no
    BR up,-2,-2,1,no
    FL down,2,2,-1,yes
    FR down,2,-2,-1,yes
    BL down,-2,2,-1,yes
    BR down,-2,-2,-1,yes
    """

  (layout_text, option, playing, labels): (Text, Str, Int, List<Text>) = each(
    (cube, "--horizon", 4, ["FL", "FR", "BL", "BR"].map(at => "{at} up, {at} down (muted)")),
    (polar(["L,30,0,3,no", "old L,30,0,3,yes"]), "", 1, ["L, old L (muted)"]),
  )

  with_layout(layout_text, () => {
    expect run_command("room.csv -o out {option}".trim()).exit_code == 0
    panels = map_panels()
    for panel in panels {
      expect panel.speakers.count(mark => mark.color == "#222222") == playing
      expect panel.speakers.all(mark => panel.shows_playing(mark))
    }

    expect panels[0].names.map(name => name.words) == labels
  })
}

test "the spot may be in a playing speaker's direction, and doesn't hide it" with scenarios {
  with_layout(flat_room([0, 90, 180, -90]), () => {
    printed = report_of("room.csv -o out --horizon --order 1")
    expect printed.spot.line == "Best spot for one more speaker: azimuth 90°, elevation 0°"
    for panel in map_panels() { expect panel.shows_playing(panel.spot) }
  })
}

test "a good share that falls as the order rises is explained, but not in the map" with scenarios {
  with_layout(flat_room([40, -50, 130, -125]), () => {
    expect run_command("room.csv --out out --horizon") == success([
      "Speakers: 4 playing, 0 muted",
      "Order: lowered from 3 to 1, as there are too few speakers. Order 2 needs 5.",
      "On the horizon:",
      "  Direction: off by 0.9° on average, 2.1° at worst",
      "  Focus: spread over 47.2° on average, 52.6° at worst (order 1's ideal is 45.0°)",
      "  Loudness: within 0.62 dB, and 1.69 dB at any height",
      "  Coverage: 100% good, 0% fair, 0% poor",
      "Best spot for one more speaker: azimuth -178°, elevation 0°",
      "With it, at order 2:",
      "  Direction: off by 2.3° on average, 6.7° at worst",
      "  Focus: spread over 34.8° on average, 45.5° at worst (order 2's ideal is 30.0°)",
      "  Loudness: within 0.05 dB, and 0.51 dB at any height",
      "  Coverage: 80% good, 20% fair, 0% poor",
      "  Order 2 is judged more strictly. To compare at order 1, set --order 1.",
    ])

    expect read_file("out/map.svg")?.contains("strictly") == false
  })
}

test "a good share that rises with the order gets no line about stricter judging" with scenarios {
  with_layout(flat_room([35, -25, 100, -110]), () => {
    expect run_command("room.csv --out out --horizon") == success([
      "Speakers: 4 playing, 0 muted",
      "Order: lowered from 3 to 1, as there are too few speakers. Order 2 needs 5.",
      "On the horizon:",
      "  Direction: off by 10.4° on average, 32.1° at worst",
      "  Focus: spread over 48.8° on average, 75.4° at worst (order 1's ideal is 45.0°)",
      "  Loudness: within 0.58 dB, and 1.46 dB at any height",
      "  Coverage: 61% good, 9% fair, 30% poor",
      "  Weak at azimuth -160°, elevation 0°: off by 32.1°, spread over 62.9°",
      "  Weak at azimuth 149°, elevation 0°: off by 31.4°, spread over 62.6°",
      "Best spot for one more speaker: azimuth 174°, elevation 0°",
      "With it, at order 2:",
      "  Direction: off by 1.8° on average, 5.3° at worst",
      "  Focus: spread over 32.9° on average, 42.8° at worst (order 2's ideal is 30.0°)",
      "  Loudness: within 0.05 dB, and 0.51 dB at any height",
      "  Coverage: 93% good, 7% fair, 0% poor",
    ])
  })
}

// The shares that a report can print, from the least to the most.
fn rank_of_good(coverage: Str) -> Int {
  whole = List.filled_by(101, percent => "{percent}%")
  shares = whole[..1] + ["under 1%"] + whole[1..100] + ["over 99%"] + whole[100..]
  shares.find_where(share => coverage.starts_with("  Coverage: {share} good"))
    else panic("it's a share")
}

test "in any room, stricter judging is explained just if the order rises and the good share falls" (
  seed: u32,
) with scenarios {
  set_time_limit(120s)
  var rng = random.new(seed)

  // Most are one speaker short of an order, and even enough to do well without it.
  count = [2, 3, 3, 4, 4, 4, 6, 8][rng.below(8)]
  option: Str = if count is 3 | 8 and rng.below(3) > 0 { "--lowest 0" } else { "--horizon" }
  unevenness = [1, 10, 60][rng.below(3)]
  rows = List.filled_by(count, at => {
    "s{at},{at * 360 / count - rng.below(unevenness)},{rng.below(unevenness)},3,no"
  })

  with_layout(polar(rows), () => {
    printed = report_of("room.csv -o out {option} --order {1 + rng.below(3)}")
    (now, next) = (printed.figures, printed.promised)
    why = "  Order {next.order} is judged more strictly. To compare at order {now.order}, set --order {now.order}."
    if now.order != next.order
        and rank_of_good(next.coverage_line) < rank_of_good(now.coverage_line) {
      expect printed.strictness_hint == why
    } else {
      expect printed.strictness_hint is none
    }
  })
}

test "a folder that ends in /. is written to, and its with-spot.csv is safe" with scenarios {
  layout_text = "name;\tazimuth;\televation;\tdistance\u{a0};\tnote\r\n \"L\" ;\t40;\t0;\t3;\t\"left; high\" \r\nR;\t-20;\t30;\t4,25;\t\r\n"
  with_layout(layout_text, () => {
    write_file("plain.csv", "name,azimuth,elevation,distance\nL,40,0,3\nR,-20,30,4.25\n")
    options = "--horizon --order 0"
    first = run_command("room.csv --out one/. {options}")
    expect first.exit_code == 0 and first == run_command("plain.csv --out plain {options}")

    expect run_command("one/with-spot.csv --out one/. {options}")
      == CommandResult { exit_code: 2, stderr: "gains: the results would overwrite the layout\n" }
    expect read_file("one/with-spot.csv") == "{layout_text}extra;-177;0;4,25;\r\n"

    second = run_command("one/with-spot.csv --out two/. {options}")
    expect second.exit_code == 0
    expect second == run_command("plain/with-spot.csv --out again {options}")
  })
}

// This runs only the saving, which is quick enough for every spelling to be tried.
fn save_to_named_folder() -> u8 {
  [folder] = Env.args() else return cannot_start
  results = Results { decoder_csv: "decoder", map_svg: "map", with_spot_csv: "layout", report: [] }
  save(results, folder, "room.csv") catch _ { return cannot_write }
  0
}

test "however a folder is spelled, it gets the results, whether or not it exists" with scenarios {
  start = each("", "./", "././", "there/../")
  (middle, end) = (each("/", "//", "/./"), each("", "/", "/.", "/./", "/./.", "//."))
  files = [("room.csv", room), (each("there/other", "a/b/map.svg"), "old"), ("there/kept", "old")]
  scenarios.run(
    save_to_named_folder,
    autostart: false,
    files: files.map(x => (x.0, x.1.bytes)),
    () => {
      expect run_command("{start}a{middle}b{end}").exit_code == 0
      expect read_file("a/b/decoder.csv") == "decoder"
      expect read_file("a/b/map.svg") == "map"
      expect read_file("a/b/with-spot.csv") == "layout"
    },
  )
}
