// Formulas as the literature prints them. They call nothing of the program's, so that tests can
// check it against them.

// The sixteen AmbiX channels (ACN, SN3D) up to order 3, for a sound from a direction in degrees.
pub fn ambix(azimuth: F64, elevation: F64) -> List<F64> {
  (a, e) = (azimuth.to_radians(), elevation.to_radians())
  (s, c) = (e.sin(), e.cos())
  [
    1.0,
    a.sin() * c,
    s,
    a.cos() * c,
    root(3.0 / 4.0) * (2.0 * a).sin() * c * c,
    root(3.0 / 4.0) * a.sin() * (2.0 * e).sin(),
    (3.0 * s * s - 1.0) / 2.0,
    root(3.0 / 4.0) * a.cos() * (2.0 * e).sin(),
    root(3.0 / 4.0) * (2.0 * a).cos() * c * c,
    root(5.0 / 8.0) * (3.0 * a).sin() * c * c * c,
    root(15.0 / 4.0) * (2.0 * a).sin() * s * c * c,
    root(3.0 / 8.0) * a.sin() * c * (5.0 * s * s - 1.0),
    s * (5.0 * s * s - 3.0) / 2.0,
    root(3.0 / 8.0) * a.cos() * c * (5.0 * s * s - 1.0),
    root(15.0 / 4.0) * (2.0 * a).cos() * s * c * c,
    root(5.0 / 8.0) * (3.0 * a).cos() * c * c * c,
  ]
}

fn root(x: F64) -> F64 { x.sqrt() }

// A speaker as a test wrote it, with its row of decoder.csv.
pub data Source { azimuth: F64, elevation: F64, distance: F64, gains: List<F64> }

// In degrees, degrees and decibels.
pub data Errors { direction: F64, spread: F64, loudness: F64 }

// Plays an AmbiX sound through the speakers, each of which falls off with its distance.
pub fn listen(speakers: [Source], azimuth: F64, elevation: F64) -> Errors {
  channels = ambix(azimuth, elevation)
  farthest = speakers.map(speaker => speaker.distance).max() else panic("there's a speaker")
  var energy = 0.0, x = 0.0, y = 0.0, z = 0.0
  for speaker in speakers {
    var pressure = 0.0
    for at, gain in speaker.gains {
      pressure += gain * channels[at] * farthest / speaker.distance
    }

    toward = ambix(speaker.azimuth, speaker.elevation)
    energy += pressure * pressure
    x += pressure * pressure * toward[3]
    y += pressure * pressure * toward[1]
    z += pressure * pressure * toward[2]
  }

  length = root(x * x + y * y + z * z)
  cosine = (x * channels[3] + y * channels[1] + z * channels[2]) / length
  Errors {
    direction: min(cosine, 1.0).acos().to_degrees(),
    spread: min(length / energy, 1.0).acos().to_degrees(),
    loudness: 10.0 * energy.log10(),
  }
}
