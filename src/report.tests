import ./rigs
import ./fit

test percent {
  0.0   => "0%"
  0.002 => "under 1%"
  0.456 => "46%"
  0.998 => "over 99%"
  1.0   => "100%"
}

fn name_of(azimuth: F64, elevation: F64) -> Text {
  name(Place.nearest(sphere.direction(azimuth, elevation)))
}

test name_of {
  250.0, -0.2  => "azimuth -110°, elevation 0°"
  -179.4, 89.4 => "azimuth -179°, elevation 89°"
  -179.6, 0.0  => "azimuth 180°, elevation 0°"
  -179.6, 89.6 => "azimuth 0°, elevation 90°"
  40.0, -89.6  => "azimuth 0°, elevation -90°"
}

// Each sound keeps its azimuth here, so it's off by its elevation. That averages 90° less a radian.
test "a square's panning is reported exactly" {
  mix = Mix.panned(rigs.ring(4, 0.0, 45.0), 1)
  expect quality_lines(mix, Survey(mix, :above(0)), :above(0))[1]
    == "  Direction: off by 32.7° on average, 90.0° at worst"
}

// What follows the spot's own line, up to the figures, for a room whose lowest speaker is at
// `floor`.
fn remarks(spot_elevation: F64, floor: F64, lowest: scopes.Lowest) -> Text {
  speakers = [sphere.direction(0.0, 60.0), sphere.direction(90.0, floor)]
  direction = sphere.direction(180.0, spot_elevation)
  suggestion = Suggestion {
    place: Place.nearest(direction),
    mix: fit.best_mix(speakers + [direction], 0, :above(lowest)),
  }

  current = fit.best_mix(speakers, 0, :above(lowest))
  lines = suggestion_lines(suggestion, current, Survey(current, :above(lowest)), :above(lowest))
  lines[1..lines.size - 4].join("\n")
}

test remarks {
  -30.0, -20.0, -90 => "  That's below all the others. If nothing can go so low, set --lowest.\nWith it:"
  -30.0, -40.0, -90 => "With it:"
  -30.0, -20.0, -45 => "With it:"
  10.0, 20.0, -90   => "With it:"
}

test "on the horizon, the order is lowered by the horizon's count" {
  expect order_line(5, 2, :horizon)
    == "Order: lowered from 5 to 2, as there are too few speakers. Order 3 needs 7."
}

// The gain is 1 on the horizon, and falls to 0.9 straight down, which is 0.92 dB.
test "on the horizon, a raised speaker is spread by its elevation, and any height has a loudness" {
  matrix: List<F64> = [1.0, 0.0, 0.1 / F64(3).sqrt(), 0.0]
  mix = Mix { order: 1, speakers: [sphere.direction(40.0, 60.0)], matrix }
  expect quality_lines(mix, Survey(mix, :horizon), :horizon) == [
    "On the horizon:",
    "  Direction: off by 90.0° on average, 180.0° at worst",
    "  Focus: spread over 60.0° on average, 60.0° at worst (order 1's ideal is 45.0°)",
    "  Loudness: within 0.00 dB, and 0.92 dB at any height",
    "  Coverage: 0% good, 11% fair, 89% poor",
    "  Weak at azimuth -140°, elevation 0°: off by 180.0°, spread over 60.0°",
  ]
}

// The end of the hint, for a ring that has one of its speakers at this elevation.
fn hint_for(count: Int, elevation: F64, requested: Order) -> Text {
  speakers = rigs.ring(count - 1, 0.0) + rigs.ring(1, elevation, 33.0)
  lines = horizon_hint(speakers, requested, Scope.above(-90).usable_order(requested, count))
  lines.join("\n").trim_prefix("  The speakers are all near ear height. With --horizon they carry ")
}

test hint_for {
  8, 0.0, 3     => "order 3."
  8, 20.0, 3    => "order 3."
  8, -20.0, 3   => "order 3."
  8, 20.001, 3  => ""
  8, -20.001, 3 => ""
  8, 0.0, 2     => "order 2."
  8, 0.0, 1     => ""
  6, 0.0, 3     => "order 2."
  4, 0.0, 3     => ""
  2, 0.0, 3     => ""
  16, 0.0, 3    => ""
  16, 0.0, 9    => "order 7."
}

test "20° is near ear height at every azimuth" {
  expect horizon_hint(rigs.ring(3600, each(-20.0, 20.0)), 99, 59).size == 1
}

test "a good share falls only if it's printed as less" {
  // Each list is printed alike, and as more than the one before.
  shares: List<List<F64>> = [
    [0.0],
    [1e-9, 0.004, 0.0099],
    [0.01, 0.0149],
    [0.0151],
    [0.7951, 0.8049],
    [0.9851, 0.99],
    [0.9901, 0.9999],
    [1.0],
  ]

  (before, after) = (each(0..shares.size), each(0..shares.size))
  for good in shares[before] {
    for next_good in shares[after] {
      expect (percent(good) == percent(next_good)) == (before == after)
      expect strictness_hint(1, good, 1, next_good).is_empty()
      expect strictness_hint(0, good, 1, next_good).join("")
        == if after < before {
          "  Order 1 is judged more strictly. To compare at order 0, set --order 0."
        } else {
          ""
        }
    }
  }
}
