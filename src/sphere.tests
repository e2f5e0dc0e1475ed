test direction {
  0.0, 0.0   => vec3(1.0, 0.0, 0.0)
  90.0, 0.0  => vec3(0.0, 1.0, 0.0)
  270.0, 0.0 => vec3(0.0, -1.0, 0.0)
  40.0, 90.0 => vec3(0.0, 0.0, 1.0)
}

test "a direction gives its angles back" {
  (around, up) = (each(-179.0, -30.0, 0.0, 110.0), each(-89.0, 0.0, 35.0))
  toward = direction(around, up)
  expect azimuth(toward).is_near(around, 1e-9)
  expect elevation(toward).is_near(up, 1e-9)
}

expect degrees_between(direction(170.0, 0.0), direction(-170.0, 0.0)).is_near(20.0, 1e-9)
