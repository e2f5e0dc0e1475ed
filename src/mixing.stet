// A mixing matrix, and what a listener hears through it, by Gerzon's energy vector.
import math
import ./harmonics { Order }
import ./sphere { Direction, Vector }

// The matrix has a row for each speaker and a column for each channel. It's for speakers that are
// all equally far away, and for N3D channels.
pub data Mix { order: Order, speakers: List<Direction>, matrix: List<F64> }

pub fn Mix.row(self, speaker: Size) -> [F64] {
  @matrix.chunk(speaker, harmonics.channel_count(@order))
}

// Each speaker's gain for a sound that has these channels.
pub fn Mix.gains(self, channels: [F64]) -> List<F64> {
  List.filled_by(@speakers.size, speaker => math.dot(@row(speaker), channels))
}

// How a sound of amplitude 1 from `source` is heard.
pub fn Mix.hear(self, source: Direction) -> Impression {
  Impression.of(@speakers, @gains(harmonics.encode(source, @order)))
}

// `energy_vector` is the mean of the speakers' directions, weighted by their energy. It points to
// where the sound is heard, and its length is 1 only if a single speaker plays it.
pub data Impression { energy: F64, energy_vector: Vector }

pub fn Impression.of(speakers: [Direction], gains: [F64]) -> Impression {
  require speakers.size == gains.size

  var energy = 0.0, total = Vector.zero()
  for at, gain in gains {
    energy += gain * gain
    total += speakers[at] * (gain * gain)
  }

  Impression { energy, energy_vector: total / energy }
}

// In degrees. A sound that comes from all around is as wrong as a guess, which is 90 on average.
pub fn Impression.direction_error(self, source: Direction) -> F64 {
  if @energy_vector.length() < 1e-9 { return 90.0 }
  sphere.degrees_between(@energy_vector, source)
}

pub fn Impression.spread(self) -> F64 { spread_of(@energy_vector.length()) }

// In decibels above the source's own loudness.
pub fn Impression.loudness(self) -> F64 { 10.0 * @energy.log10() }

// How far a sound is smeared to each side, in degrees, if its energy vector has this length.
pub fn spread_of(focus: F64) -> F64 {
  min(focus, 1.0).acos().to_degrees()  // Rounding can take a lone speaker's focus just past 1.
}

// The spread that an even sphere of speakers gives in every direction.
pub fn ideal_spread(order: Order) -> F64 { spread_of(harmonics.ideal_focus(order)) }

// Every speaker plays the first channel alone, which is as loud from any direction.
pub fn Mix.shared(speakers: [Direction], order: Order) -> Mix {
  width = harmonics.channel_count(order)
  gain = 1.0 / F64(speakers.size).sqrt()
  matrix = List.filled_by(speakers.size * width, at => if at % width == 0 { gain } else { 0.0 })
  Mix { order, speakers, matrix }
}

// A first matrix, which takes no search. Each direction is panned to its nearest speakers, and that
// panning is then smoothed to the detail that the order can carry.
pub fn Mix.panned(speakers: [Direction], order: Order) -> Mix {
  require not speakers.is_empty()

  width = harmonics.channel_count(order)
  weights = harmonics.focus_weights(order)
  var matrix = List.filled(speakers.size * width, 0.0)
  for patch in sphere.grid(200 + 16 * max(speakers.size, width)) {
    channels = harmonics.encode(patch.direction, order)
    for speaker, gain in pan(speakers, patch.direction) {
      for channel in 0..width {
        matrix[speaker * width + channel] += patch.area * gain * channels[channel]
          * weights[channel]
      }
    }
  }

  // The sum of the squares of an N3D matrix is its mean energy over all directions.
  Mix { order, speakers, matrix: with_unit_energy(matrix) }
}

// Speakers that are about equally near share the sound. More speakers make for a sharper choice.
fn pan(speakers: [Direction], source: Direction) -> List<F64> {
  nearness = speakers.map(speaker => speaker.dot(source))
  nearest = nearness.max() else panic("there's a speaker")
  with_unit_energy(nearness.map(near => (F64(speakers.size) * (near - nearest)).exp()))
}

fn with_unit_energy(gains: [F64]) -> List<F64> {
  amplitude = math.dot(gains, gains).sqrt()
  gains.map(gain => gain / amplitude)
}
