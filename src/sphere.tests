test direction {
  0.0, 0.0   => vec3(1.0, 0.0, 0.0)
  90.0, 0.0  => vec3(0.0, 1.0, 0.0)
  270.0, 0.0 => vec3(0.0, -1.0, 0.0)
  40.0, 90.0 => vec3(0.0, 0.0, 1.0)
}

test "a direction gives its angles back" {
  (around, up) = (each(-179.0, -30.0, 0.0, 110.0), each(-89.0, 0.0, 35.0))
  toward = direction(around, up)
  expect azimuth(toward).is_near(around, 1e-9)
  expect elevation(toward).is_near(up, 1e-9)
}

test "the nearest place is within half a degree each way" (around: i16, up: i16) {
  toward = direction(F64(around) / 10.0, F64(up) / 10.0)
  expect degrees_between(Place.nearest(toward).direction(), toward) < 0.71
}

test "a place on the horizon has the name of its direction" (around: i16) {
  expect Place.on_horizon(around) == Place.nearest(direction(F64(around), 0.0))
}

expect degrees_between(direction(170.0, 0.0), direction(-170.0, 0.0)).is_near(20.0, 1e-9)

test "a grid covers the sphere once, and leans to no side" {
  count = each(1, 50, 1000)
  patches = grid(count)
  expect count <= patches.size <= count + 2 * count.isqrt()

  var area = 0.0, center = vec3(0.0, 0.0, 0.0)
  for patch in patches {
    area += patch.area
    center += patch.direction * patch.area
  }

  expect area.is_near(1.0, 1e-12)
  expect center.length() < 1e-12
}

test "a spiral from an elevation up has the area of just that part" {
  lowest = each(-90..=0)
  patches = spiral(300, lowest)
  expect patches.all(patch => elevation(patch.direction) > F64(lowest))
  expected = (1.0 - F64(lowest).to_radians().sin()) / 2.0
  expect patches.sum(patch => patch.area).is_near(expected, 1e-12)
}

test "every direction is near a point of the grid, and of the spiral" (around: u8, up: u8) {
  toward = direction(F64(around) * 1.5, F64(up) * 180.0 / 255.0 - 90.0)
  expect grid(500).any(patch => degrees_between(patch.direction, toward) < 7.0)
  expect spiral(500, -90).any(patch => degrees_between(patch.direction, toward) < 7.1)
}

test "directions that differ by rounding are merged, even through a third, and no others" {
  (a, b, c) = (vec3(1.0, 0.0, 0.0), vec3(1.0, 8e-10, 0.0), vec3(1.0, 16e-10, 0.0))
  apart = direction(-1e-6, 0.0)
  expect merged([a, apart, c]) == [a, apart, c]
  found = merged([a, apart, c, b])
  expect [a, b, c].any(one => found == [one, apart, one, one])
}
