import random
import ./rigs
import ./textbook

fn widest_among(angles: [(F64, F64)], lowest: Lowest) -> (F64, F64) {
  speakers = angles.map(((azimuth, elevation)) => sphere.direction(azimuth, elevation))
  found = widest(SortedSpeakers(speakers), :above(lowest))
  (sphere.azimuth(found), sphere.elevation(found))
}

test "each kind of gap is found exactly" {
  (angles, lowest, width): (List<(F64, F64)>, Lowest, F64) = each(
    ([(20.0, 35.0)], -90, 180.0),
    ([(20.0, 35.0), (380.0, 35.0)], -10, 155.0),
    ([(0.0, 90.0)], -30, 120.0),
    ([(-30.0, 0.0), (30.0, 0.0), (0.0, 0.0)], -90, 150.0),
    ([(0.0, 90.0), (0.0, -90.0)], -30, 90.0),
    ([(33.3, 20.0), (213.3, -20.0)], 0, 90.0),
    ([(0.0, 0.0), (180.0, 0.0), (0.0, 90.0)], 0, 90.0),
    (List.filled_by(100, at => (3.6 * F64(at), 25.0)), -90, 115.0),
    (List.filled_by(100, at => (3.6 * F64(at), 25.0)), -20, 65.0),
  )

  expect textbook.clearance(angles, widest_among(angles, lowest)).is_near(width, 1e-5)
}

test "no direction in reach is farther from the speakers" (seed: u32) {
  var rng = random.new(seed)
  (angles, lowest) = (rigs.angles(edit rng), [-90, 0, -rng.below(91)][rng.below(3)])
  found = widest_among(angles, lowest)
  expect found.1 > F64(lowest) - 1e-9
  expect textbook.clearance(angles, found) > textbook.largest_clearance(angles, lowest) - 1e-5
}

test "two speakers straight overhead give one gap, whichever is listed first" {
  angles: List<(F64, F64)> = [(0.0, 90.0), (each(90.0, 180.0, 225.0), 90.0)]
  expect widest_among(angles, -30) == widest_among(angles.reversed(), -30)
}
