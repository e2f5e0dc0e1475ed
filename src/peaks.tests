fn highest_of(lowest: Lowest, height: pure fn(Direction) -> F64) -> Direction {
  samples = sphere.spiral(2000, lowest)
    .map(patch => Sample { direction: patch.direction, height: height(patch.direction) })
  highest(samples, lowest, height)
}

test "a peak is found wherever it is, or else the nearest direction in reach" {
  (azimuth, elevation, lowest) = (each(180.0, 33.3), each(90.0, 12.3, -20.0, -47.0), -20)
  top = sphere.direction(azimuth, elevation)
  found = highest_of(lowest, toward => -sphere.degrees_between(toward, top))
  expect sphere.degrees_between(found, sphere.direction(azimuth, max(elevation, -20.0))) < 0.1
  expect sphere.elevation(found) > -20.000001
}

test "a sharp peak wins over a broad hill whose samples are higher" {
  (hill, peak) = (sphere.direction(10.0, 20.0), sphere.direction(-100.0, -90.0))
  found = highest_of(
    -90,
    toward => max(
      50.0 - sphere.degrees_between(toward, hill),
      51.0 - 4.0 * sphere.degrees_between(toward, peak),
    ),
  )

  expect sphere.degrees_between(found, peak) < 0.01
}
