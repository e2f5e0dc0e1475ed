// Formulas as the literature prints them. They call nothing of the program's, so that tests can
// check it against them.

// The sixteen AmbiX channels (ACN, SN3D) up to order 3, for a sound from a direction in degrees.
pub fn ambix(azimuth: F64, elevation: F64) -> List<F64> {
  (a, e) = (azimuth.to_radians(), elevation.to_radians())
  (s, c) = (e.sin(), e.cos())
  [
    1.0,
    a.sin() * c,
    s,
    a.cos() * c,
    root(3.0 / 4.0) * (2.0 * a).sin() * c * c,
    root(3.0 / 4.0) * a.sin() * (2.0 * e).sin(),
    (3.0 * s * s - 1.0) / 2.0,
    root(3.0 / 4.0) * a.cos() * (2.0 * e).sin(),
    root(3.0 / 4.0) * (2.0 * a).cos() * c * c,
    root(5.0 / 8.0) * (3.0 * a).sin() * c * c * c,
    root(15.0 / 4.0) * (2.0 * a).sin() * s * c * c,
    root(3.0 / 8.0) * a.sin() * c * (5.0 * s * s - 1.0),
    s * (5.0 * s * s - 3.0) / 2.0,
    root(3.0 / 8.0) * a.cos() * c * (5.0 * s * s - 1.0),
    root(15.0 / 4.0) * (2.0 * a).cos() * s * c * c,
    root(5.0 / 8.0) * (3.0 * a).cos() * c * c * c,
  ]
}

fn root(x: F64) -> F64 { x.sqrt() }
