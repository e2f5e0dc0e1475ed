// The report's order, figures and weak places, mostly against the textbook's formulas.
import random
import server/scenarios { run_command }
import ../main { with_layout }
import ../textbook
import ./reports { report_of, success }
import ./results { as_written }
import ./rooms {
  anywhere, dome, hall, nearly_flat, one_sided, open_at_the_back, polar, room, square,
}

test "too few speakers lower the order, and the command says so" with scenarios {
  with_layout(room, () => {
    printed = report_of("room.csv -o out --order 3")
    expect printed.speakers_line == "Speakers: 4 playing, 1 muted"
    expect printed.order_line
      == "Order: lowered from 3 to 1, as there are too few speakers. Order 2 needs 9."
  })
}

test "enough speakers keep the order" with scenarios {
  with_layout(room, () => {
    expect report_of("room.csv -o out --order 1").order_line == "Order: 1"
  })
}

const warehouse: Str = embed "../../examples/warehouse.csv"

test "the README's warehouse gets the report that's shown there" with scenarios {
  with_layout(warehouse, () => {
    expect run_command("room.csv --out out --order 3 --lowest -20") == success([
      "Speakers: 17 playing, 1 muted",
      "Order: 3",
      "From elevation -20° up:",
      "  Direction: off by 1.8° on average, 10.6° at worst",
      "  Focus: spread over 34.4° on average, 54.7° at worst (order 3's ideal is 30.6°)",
      "  Loudness: within 0.08 dB",
      "  Coverage: 86% good, 10% fair, 5% poor",
      "  Weak at azimuth -120°, elevation -20°: off by 7.3°, spread over 54.7°",
      "Best spot for one more speaker: azimuth -132°, elevation -6°",
      "With it:",
      "  Direction: off by 1.4° on average, 10.0° at worst",
      "  Focus: spread over 32.0° on average, 42.1° at worst (order 3's ideal is 30.6°)",
      "  Loudness: within 0.07 dB",
      "  Coverage: 98% good, 2% fair, 0% poor",
    ])
  })
}

test "a room with speakers in one direction and at a pole gets its exact report" with scenarios {
  layout_text = polar([
    "L,30,0,3,no", "old L,30,0,3,yes", "R,-33.3,0,3,no", "R far,326.7,0,6,no", "top,10,90,3,no",
    "top 2,-100,90,3,no", "back,180,0,3,no", "side,100,-20,3,no",
  ])
  with_layout(layout_text, () => {
    expect run_command("room.csv --out out") == success([
      "Speakers: 7 playing, 1 muted",
      "Order: lowered from 3 to 1, as there are too few speakers. Order 2 needs 9.",
      "All around:",
      "  Direction: off by 19.4° on average, 69.6° at worst",
      "  Focus: spread over 56.9° on average, 87.1° at worst (order 1's ideal is 54.7°)",
      "  Loudness: within 0.16 dB",
      "  Coverage: 42% good, 18% fair, 41% poor",
      "  Weak at azimuth -80°, elevation -73°: off by 69.6°, spread over 78.3°",
      "Best spot for one more speaker: azimuth -97°, elevation -47°",
      "  That's below all the others. If nothing can go so low, set --lowest.",
      "With it:",
      "  Direction: off by 6.9° on average, 19.1° at worst",
      "  Focus: spread over 58.1° on average, 71.6° at worst (order 1's ideal is 54.7°)",
      "  Loudness: within 0.12 dB",
      "  Coverage: 76% good, 24% fair, 0% poor",
    ])
  })
}

// A figure that's printed to one place may be off by half of that. The rest is for the two grids.
const tolerance = 0.07

test "the report's figures are those of the written matrix" with scenarios {
  (layout_text, lowest) =
    each((room, -90), (one_sided(), -45), (hall(), -30), (dome(), -21), (dome(), -90))
  with_layout(layout_text, () => {
    printed = report_of("room.csv -o out --lowest={lowest}").figures
    speakers = as_written(layout_text)
    sounds = textbook.listen_all_around(speakers, lowest)
    mean_error = sounds.sum(sound => sound.area * sound.errors.direction)
    mean_spread = sounds.sum(sound => sound.area * sound.errors.spread)
    expect printed.direction.mean.is_near(mean_error, tolerance)
    expect printed.spread.mean.is_near(mean_spread, tolerance)

    worst_error = textbook.worst(speakers, sounds, lowest, errors => errors.direction)
    worst_spread = textbook.worst(speakers, sounds, lowest, errors => errors.spread)
    worst_loudness = textbook.worst(speakers, sounds, lowest, errors => errors.loudness.abs())
    expect printed.direction.worst.is_near(worst_error, tolerance)
    expect printed.spread.worst.is_near(worst_spread, tolerance)
    expect printed.loudness.is_near(worst_loudness, tolerance / 10.0)
  })
}

test "on the horizon, no sound is lost, and the figures are those of the written matrix" (seed: u32)
    with scenarios {
  set_time_limit(120s)
  var rng = random.new(seed)
  layout_text = polar(anywhere(edit rng))
  with_layout(layout_text, () => {
    printed = report_of("room.csv -o out --horizon")
    speakers = as_written(layout_text)
    heard = textbook.listen_on_horizon(speakers, 36_000)
    (figures, aim, focus) = (printed.figures, printed.figures.direction, printed.figures.spread)
    expect printed.horizon_hint is none

    // Where speakers cancel exactly, a sound has no direction for the textbook to measure.
    if heard.all(errors => errors.spread < 89.9) {
      expect aim.mean.is_near(heard.sum(errors => errors.direction) / 36_000.0, tolerance)
      expect heard.any(errors => errors.direction >= aim.worst - 1.0)
    }

    expect heard.all(errors => errors.spread > 85.0 or errors.direction <= aim.worst + 1.0)
    expect focus.mean.is_near(heard.sum(errors => errors.spread) / 36_000.0, tolerance)
    expect focus.worst.is_near(heard.map(errors => errors.spread).max() else 0.0, tolerance)

    on_horizon = heard.map(errors => errors.loudness.abs()).max() else 0.0
    all_around = textbook.listen_all_around(speakers, -90)
    at_any_height = textbook.worst(speakers, all_around, -90, errors => errors.loudness.abs())
    expect on_horizon <= 1.0 and figures.loudness.is_near(on_horizon, tolerance / 10.0)
    expect at_any_height <= 2.0
    expect figures.loudness_at_any_height?.is_near(at_any_height, tolerance / 10.0) == true
  })
}

test "on the horizon, a lone speaker is spread by its elevation" with scenarios {
  with_layout(polar(["A,40,60,3,no", "B,160,0,3,yes", "C,-80,0,3,yes"]), () => {
    expect run_command("room.csv --out out --horizon") == success([
      "Speakers: 1 playing, 2 muted",
      "Order: lowered from 3 to 0, as there are too few speakers. Order 1 needs 3.",
      "On the horizon:",
      "  Direction: off by 90.0° on average, 180.0° at worst",
      "  Focus: spread over 60.0° on average, 60.0° at worst (order 0's ideal is 90.0°)",
      "  Loudness: within 0.00 dB, and 0.00 dB at any height",
      "  Coverage: 6% good, 6% fair, 89% poor",
      "  Weak at azimuth -140°, elevation 0°: off by 180.0°, spread over 60.0°",
      "Best spot for one more speaker: azimuth -140°, elevation 0°",
      "With it:",
      "  Direction: off by 90.0° on average, 180.0° at worst",
      "  Focus: spread over 75.5° on average, 75.5° at worst (order 0's ideal is 90.0°)",
      "  Loudness: within 0.00 dB, and 0.00 dB at any height",
      "  Coverage: 6% good, 6% fair, 89% poor",
    ])
  })
}

test "no sound that's spread over 85° or less is over 1° worse than \"at worst\"" (seed: u32)
    with scenarios {
  set_time_limit(120s)
  var rng = random.new(seed)
  (layout_text, lowest) = (nearly_flat(edit rng), [-90, 0, -rng.below(91)][rng.below(3)])
  with_layout(layout_text, () => {
    printed = report_of("room.csv -o out --lowest={lowest}")
    speakers = as_written(layout_text)
    all_around = textbook.listen_all_around(speakers, lowest)
    sounds = all_around + textbook.listen_closely(speakers, all_around, lowest)
    worst = textbook.worst(speakers, sounds, lowest, errors => {
      if errors.spread <= 85.0 { errors.direction } else { 0.0 }
    })

    expect worst <= printed.figures.direction.worst + 1.0
  })
}

test "\"at worst\" counts a sound that's just above the lowest elevation" with scenarios {
  layout_text = polar(["a,91,3,3,no", "b,58,10,3,no", "c,-151,8,3,no", "d,-1,3,3,no"])
  with_layout(layout_text, () => {
    printed = report_of("room.csv -o out --lowest -68")
    errors = textbook.listen(as_written(layout_text), -91.15, -67.4)
    expect errors.spread <= 85.0
    expect errors.direction <= printed.figures.direction.worst + 1.0
  })
}

fn expect_percents(printed: reports.Percents, heard: [F64; 3], allowance: F64) {
  for at, percent in [printed.good, printed.fair, printed.poor] {
    expect percent.is_near(heard[at], allowance)
  }
}

test "the coverage is that of the written matrix" with scenarios {
  (layout_text, lowest) = each((one_sided(), -45), (dome(), -90), (dome(), -35))
  with_layout(layout_text, () => {
    printed = report_of("room.csv -o out --lowest={lowest}")
    expect printed.heading
      == if lowest == -90 { "All around:" } else { "From elevation {lowest}° up:" }
    expect printed.figures.coverage_line.words().filter(word => not word.ends_with("%"))
      == ["Coverage:", "good,", "fair,", "poor"]

    speakers = as_written(layout_text)
    var percents = [0.0; 3]
    for sound in textbook.listen_all_around(speakers, lowest) {
      severity = textbook.severity(sound.errors, speakers)
      percents[[1.0, 2.0].count(limit => severity > limit)] += 100.0 * sound.area
    }

    // Half a percent is for rounding, and the rest for the two grids.
    expect_percents(printed.figures.percents, percents, 0.7)
    expect printed.figures.ideal_spread.is_near(textbook.ideal_spread(speakers), 0.05)
  })
}

test "the weak places are poor, worst first, and have the errors that are printed" with scenarios {
  (layout_text, lowest) =
    each((one_sided(), -45), (dome(), -90), (square.replace("a,45", "a,10"), 0))
  with_layout(layout_text, () => {
    printed = report_of("room.csv -o out --lowest={lowest}")
    places = printed.weak_places
    expect 1 <= places.size <= 3

    speakers = as_written(layout_text)
    var severities = List<F64>()
    for at, place in places {
      errors = textbook.listen(speakers, place.azimuth, place.elevation)
      severities.push(textbook.severity(errors, speakers))
      expect place.elevation >= F64(lowest)
      expect place.direction.is_near(errors.direction, 0.051)
      expect place.spread.is_near(errors.spread, 0.051)
      for other in places[..at] {
        expect textbook.degrees_apart(
          (place.azimuth, place.elevation),
          (other.azimuth, other.elevation),
        ) > 24.999
      }
    }

    for at, severity in severities {
      expect severity > 2.0
      expect severities[..at].all(earlier => earlier > severity - 1e-4)
    }
  })
}

test "on the horizon, the coverage and the weak places are those of the written matrix"
    with scenarios {
  layout_text = each(open_at_the_back(), one_sided())
  with_layout(layout_text, () => {
    printed = report_of("room.csv -o out --horizon")
    speakers = as_written(layout_text)
    var percents = [0.0; 3]
    for errors in textbook.listen_on_horizon(speakers, 10_000) {
      severity = textbook.severity_on_horizon(errors, speakers)
      percents[[1.0, 2.0].count(limit => severity > limit)] += 0.01
    }

    expect_percents(printed.figures.percents, percents, 0.55)

    places = printed.weak_places
    expect 1 <= places.size <= 3
    for place in places {
      errors = textbook.listen(speakers, place.azimuth, 0.0, drops_height: true)
      expect place.elevation == 0.0 and textbook.severity_on_horizon(errors, speakers) > 2.0
      expect place.direction.is_near(errors.direction, 0.051)
        and place.spread.is_near(errors.spread, 0.051)
    }
  })
}
