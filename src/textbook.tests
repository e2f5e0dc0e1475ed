// Formulas as the literature prints them. They call nothing of the program's, so that tests can
// check it against them.

// The sixteen AmbiX channels (ACN, SN3D) up to order 3, for a sound from a direction in degrees.
pub fn ambix(azimuth: F64, elevation: F64) -> List<F64> {
  (a, e) = (azimuth.to_radians(), elevation.to_radians())
  (s, c) = (e.sin(), e.cos())
  [
    1.0,
    a.sin() * c,
    s,
    a.cos() * c,
    root(3.0 / 4.0) * (2.0 * a).sin() * c * c,
    root(3.0 / 4.0) * a.sin() * (2.0 * e).sin(),
    (3.0 * s * s - 1.0) / 2.0,
    root(3.0 / 4.0) * a.cos() * (2.0 * e).sin(),
    root(3.0 / 4.0) * (2.0 * a).cos() * c * c,
    root(5.0 / 8.0) * (3.0 * a).sin() * c * c * c,
    root(15.0 / 4.0) * (2.0 * a).sin() * s * c * c,
    root(3.0 / 8.0) * a.sin() * c * (5.0 * s * s - 1.0),
    s * (5.0 * s * s - 3.0) / 2.0,
    root(3.0 / 8.0) * a.cos() * c * (5.0 * s * s - 1.0),
    root(15.0 / 4.0) * (2.0 * a).cos() * s * c * c,
    root(5.0 / 8.0) * (3.0 * a).cos() * c * c * c,
  ]
}

// The AmbiX channels of any order, from their definition. It loses digits above order 20 or so.
pub fn ambix_to(order: Int, azimuth: F64, elevation: F64) -> List<F64> {
  var channels = List<F64>()
  for n in 0..=order {
    for m in -n..=n {
      weight =
        root((if m == 0 { 1.0 } else { 2.0 }) * factorial(n - m.abs()) / factorial(n + m.abs()))
      turn = (F64(m.abs()) * azimuth).to_radians()
      around = if m < 0 { turn.sin() } else { turn.cos() }
      channels.push(weight * legendre(n, m.abs(), elevation.to_radians()) * around)
    }
  }

  channels
}

// The associated Legendre function of the angle's sine, written out from Rodrigues' formula.
fn legendre(n: Int, m: Int, angle: F64) -> F64 {
  var total = 0.0
  for k in 0..=(n - m) / 2 {
    size = factorial(2 * n - 2 * k) / factorial(k) / factorial(n - k) / factorial(n - 2 * k - m)
    total += F64(-1).powi(k) * size * angle.sin().powi(n - 2 * k - m)
  }

  total * angle.cos().powi(m) / F64(2).powi(n)
}

fn factorial(n: Int) -> F64 {
  if n == 0 { 1.0 } else { F64(n) * factorial(n - 1) }
}

fn root(x: F64) -> F64 { x.sqrt() }

// A speaker as a test wrote it, with its row of decoder.csv.
pub data Source { azimuth: F64, elevation: F64, distance: F64, gains: List<F64> }

// In degrees, degrees and decibels.
pub data Errors { direction: F64, spread: F64, loudness: F64 }

// Plays a sound through the speakers, each of which falls off with its distance. The sound is
// AmbiX, unless it's given N3D's weights. Without height, its direction is judged by its azimuth.
pub fn listen(
  speakers: [Source],
  azimuth: F64,
  elevation: F64,
  is_n3d: Bool = false,
  drops_height: Bool = false,
) -> Errors {
  order = speakers[0].gains.size.isqrt() - 1
  var channels = if order <= 3 {
    ambix(azimuth, elevation)
  } else {
    ambix_to(order, azimuth, elevation)
  }

  if is_n3d {
    for at, edit channel in channels { channel *= root(F64(2 * at.isqrt() + 1)) }
  }

  farthest = speakers.map(speaker => speaker.distance).max() else panic("there's a speaker")
  var energy = 0.0, x = 0.0, y = 0.0, z = 0.0
  for speaker in speakers {
    var pressure = 0.0
    for at, gain in speaker.gains {
      pressure += gain * channels[at] * farthest / speaker.distance
    }

    toward = point(speaker.azimuth, speaker.elevation)
    energy += pressure * pressure
    x += pressure * pressure * toward.0
    y += pressure * pressure * toward.1
    z += pressure * pressure * toward.2
  }

  if drops_height { z = 0.0 }
  length = root(x * x + y * y + z * z)
  source = point(azimuth, if drops_height { 0.0 } else { elevation })
  cosine = (x * source.0 + y * source.1 + z * source.2) / length
  Errors {
    direction: cosine.clamp(-1.0, 1.0).acos().to_degrees(),
    spread: min(length / energy, 1.0).acos().to_degrees(),
    loudness: 10.0 * energy.log10(),
  }
}

// How far a direction is to the front, to the left and up.
pub fn point(azimuth: F64, elevation: F64) -> (F64, F64, F64) {
  (a, e) = (azimuth.to_radians(), elevation.to_radians())
  (a.cos() * e.cos(), a.sin() * e.cos(), e.sin())
}

pub fn degrees_apart(a: (F64, F64), b: (F64, F64)) -> F64 {
  (from, to) = (point(a.0, a.1), point(b.0, b.1))
  (from.0 * to.0 + from.1 * to.1 + from.2 * to.2).clamp(-1.0, 1.0).acos().to_degrees()
}

// A sound's errors, and the share of the area in reach that it stands for.
pub data Sound { azimuth: F64, elevation: F64, area: F64, errors: Errors }

// A sound for every degree of elevation from `lowest` up, and every second degree of azimuth. Each
// column is shifted by its own part of a degree, so that no row lies along a border between errors.
pub fn listen_all_around(speakers: [Source], lowest: Int) -> List<Sound> {
  whole_area = 180.0 * (1.0 - F64(lowest).to_radians().sin()).to_degrees()
  var sounds = List<Sound>()
  for row in lowest..90 {
    for column in 0..180 {
      (azimuth, elevation) = (F64(2 * column), F64(row) + (F64(column * 67 % 180) + 0.5) / 180.0)
      area = elevation.to_radians().cos() / whole_area
      sounds.push(Sound { azimuth, elevation, area, errors: listen(speakers, azimuth, elevation) })
    }
  }

  sounds
}

// The errors of `count` sounds that are spread evenly around the horizon, with the height dropped.
pub fn listen_on_horizon(speakers: [Source], count: Int) -> List<Errors> {
  List.filled_by(count, at => {
    listen(speakers, 360.0 * (F64(at) + 0.3) / F64(count), 0.0, drops_height: true)
  })
}

// The largest error, from ever finer grids around the worst of `sounds`.
pub fn worst(speakers: [Source], sounds: [Sound], lowest: Int, measure: fn(Errors) -> F64) -> F64 {
  var found = sounds.max_by(sound => measure(sound.errors)) else panic("there are sounds")
  for step in [0.5, 0.1, 0.02, 0.004] {
    middle = (found.azimuth, found.elevation)

    // Near a pole it takes more degrees of azimuth to go as far, up to the whole way around.
    turn = min(step / middle.1.to_radians().cos(), 12.0)
    for across in -15..=15 {
      for up in -15..=15 {
        azimuth = middle.0 + turn * F64(across)
        elevation = (middle.1 + step * F64(up)).clamp(F64(lowest), 90.0)
        errors = listen(speakers, azimuth, elevation)
        if measure(errors) > measure(found.errors) {
          found = Sound { azimuth, elevation, area: 0.0, errors }
        }
      }
    }
  }

  measure(found.errors)
}

// Sounds a quarter of a degree apart, around each of `sounds` that has all but lost its direction.
pub fn listen_closely(speakers: [Source], sounds: [Sound], lowest: Int) -> List<Sound> {
  var close = List<Sound>()
  for sound in sounds.filter(sound => sound.errors.spread > 80.0) {
    for across in -4..4 {
      for up in -2..2 {
        azimuth = sound.azimuth + F64(across) / 4.0
        elevation = (sound.elevation + F64(up) / 4.0).clamp(F64(lowest), 90.0)
        errors = listen(speakers, azimuth, elevation)
        close.push(Sound { azimuth, elevation, area: 0.0, errors })
      }
    }
  }

  close
}

// The ideal spread of orders 0 to 3, from the published max-rE values: 0, 0.577, 0.775 and 0.861.
pub fn ideal_spread(speakers: [Source]) -> F64 {
  [90.0, 54.7356, 39.2315, 30.5556][speakers[0].gains.size.isqrt() - 1]
}

// By README.md, a direction is good up to 1, and fair up to 2.
pub fn severity(errors: Errors, speakers: [Source]) -> F64 {
  max(max(errors.direction, errors.spread - ideal_spread(speakers)) / 10.0, errors.loudness.abs())
}

// The same on the horizon, where order N's ideal is 90°/(N + 1).
pub fn severity_on_horizon(errors: Errors, speakers: [Source]) -> F64 {
  ideal = 90.0 / F64(speakers[0].gains.size.isqrt())
  max(max(errors.direction, errors.spread - ideal) / 10.0, errors.loudness.abs())
}

// How far a direction is from the nearest of `speakers`. All are an azimuth and an elevation.
pub fn clearance(speakers: [(F64, F64)], place: (F64, F64)) -> F64 {
  speakers.map(speaker => degrees_apart(speaker, place)).min() else panic("there's a speaker")
}

// The largest clearance from `lowest` up, by a grid and then by ever finer ones around its best.
pub fn largest_clearance(speakers: [(F64, F64)], lowest: Int) -> F64 {
  var best = (0.0, 0.0), largest = 0.0
  for (step, reach) in [(4.0, 45), (1.0, 8), (0.2, 8), (0.04, 8), (0.008, 8)] {
    middle = best
    for across in -reach..=reach {
      for up in -reach..=reach {
        elevation = (middle.1 + step * F64(up)).clamp(F64(lowest), 90.0)
        place = (middle.0 + step * F64(across), elevation)
        width = clearance(speakers, place)
        if width > largest { (best, largest) = (place, width) }
      }
    }
  }

  largest
}
