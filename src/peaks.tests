import random

fn highest_of(lowest: Lowest, height: pure fn(Direction) -> F64) -> Direction {
  samples = sphere.spiral(2000, lowest)
    .map(patch => Sample { direction: patch.direction, height: height(patch.direction) })
  highest(samples, lowest, height)
}

test "a peak is found wherever it is, or else the nearest direction in reach" {
  (azimuth, elevation, lowest) = (each(180.0, 33.3), each(90.0, 12.3, -20.0, -47.0), -20)
  top = sphere.direction(azimuth, elevation)
  found = highest_of(lowest, toward => -sphere.degrees_between(toward, top))
  expect sphere.degrees_between(found, sphere.direction(azimuth, max(elevation, -20.0))) < 0.1
  expect sphere.elevation(found) > -20.000001
}

test "a sharp peak wins over a broad hill whose samples are higher" {
  (hill, peak) = (sphere.direction(10.0, 20.0), sphere.direction(-100.0, -90.0))
  found = highest_of(
    -90,
    toward => max(
      50.0 - sphere.degrees_between(toward, hill),
      51.0 - 4.0 * sphere.degrees_between(toward, peak),
    ),
  )

  expect sphere.degrees_between(found, peak) < 0.01
}

test "the top of a narrow ridge is found, on either side of the lowest elevation" (seed: u32) {
  var rng = random.new(seed)
  lowest = -rng.below(86)
  (azimuth, elevation) = (360.0 * rng.float(), F64(lowest) + 3.0 * rng.float() - 1.0)
  (top, sideways) = (sphere.direction(azimuth, elevation), sphere.direction(azimuth + 90.0, 0.0))
  steepness = 500.0 * rng.float()
  found = highest_of(
    lowest,
    toward => -sphere.degrees_between(toward, top).hypot(steepness * toward.dot(sideways)),
  )

  expect sphere.degrees_between(found, sphere.direction(azimuth, max(elevation, F64(lowest)))) < 0.1
}

test "a peak on the horizon is found between samples, though it's higher above" {
  top = sphere.direction(each(180.0, 33.3), 20.0)
  samples = sphere.horizon(90)
    .map(patch => Sample { direction: patch.direction, height: 100.0 * patch.direction.dot(top) })
  found = highest_on_horizon(samples, toward => 100.0 * toward.dot(top))
  expect found.z == 0.0 and sphere.degrees_between(found, top) < 20.0001
}
