// Sets of speakers that several tests use.
import random
import ./sphere { Direction }

pub fn ring(count: Int, elevation: F64, turn: F64 = 0.0) -> List<Direction> {
  List.filled_by(count, at => sphere.direction(turn + 360.0 * F64(at) / F64(count), elevation))
}

// These two are perfectly even, for orders 1 and 2.
pub fn octahedron() -> List<Direction> { ring(4, 0.0) + ring(1, 90.0) + ring(1, -90.0) }

pub fn icosahedron() -> List<Direction> {
  up = F64(0.5).atan().to_degrees()
  ring(5, up) + ring(5, -up, 36.0) + ring(1, 90.0) + ring(1, -90.0)
}

// Ten speakers all around, but crowded toward the stage.
pub fn lopsided() -> List<Direction> {
  [
    (0.0, 5.0),
    (28.0, -10.0),
    (-35.0, 0.0),
    (15.0, 45.0),
    (95.0, 15.0),
    (-100.0, -20.0),
    (170.0, 5.0),
    (-110.0, 55.0),
    (120.0, -50.0),
    (-20.0, -65.0),
  ].map(((azimuth, elevation)) => sphere.direction(azimuth, elevation))
}

// Speakers anywhere from the elevation `lowest` up, with no regard for each other.
pub fn scattered(edit rng: random.Rng, count: Int, lowest: Int) -> List<Direction> {
  floor = sphere.direction(0.0, F64(lowest)).z
  List.filled_by(count, _ => {
    up = (floor + rng.float() * (1.0 - floor)).asin().to_degrees()
    sphere.direction(rng.float() * 360.0, up)
  })
}

// From 4 to 10 speakers, in whole degrees. Most of these rooms have a symmetry, which those that
// are scattered never do: they're flat, or a ring, or the same on the left as on the right.
pub fn planned(edit rng: random.Rng) -> List<Direction> {
  count = 4 + rng.below(7)
  speakers = match rng.below(4) {
    0 => List.filled_by(count, _ => sphere.direction(F64(rng.below(360)), 0.0))
    1 => ring(count, F64(10 * rng.below(5)))
    2 => scattered(edit rng, count / 2, 0).flat_map(left => mirrored(left))
    else => scattered(edit rng, count, -90)
  }

  speakers.map(speaker => sphere.in_whole_degrees(speaker))
}

// Azimuths and elevations of 1 to 12 speakers. Half of these rooms use only a few angles, so that
// speakers coincide, face each other, share a circle or hang at a pole.
pub fn angles(edit rng: random.Rng) -> List<(F64, F64)> {
  (count, step) = (1 + rng.below(1 + rng.below(12)), [1, 1, 45, 90][rng.below(4)])
  List.filled_by(count, _ => {
    (F64(step * rng.below(360 / step)), F64(step * rng.below(180 / step + 1) - 90))
  })
}

pub fn mirrored(left: Direction) -> List<Direction> { [left, Direction { ..left, y: -left.y }] }
