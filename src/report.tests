test percent {
  0.0   => "0%"
  0.002 => "under 1%"
  0.456 => "46%"
  0.998 => "over 99%"
  1.0   => "100%"
}

expect place(sphere.direction(250.0, -0.2)) == "azimuth -110°, elevation 0°"
