import random
import ./rigs

fn amplitude(decibels: F64) -> F64 { F64(10).pow(decibels / 20.0) }

// The second speaker plays only the height, so it adds to the loudness toward the poles.
fn holds_with(on_horizon: F64, at_poles: F64) -> Bool {
  rise = ((amplitude(at_poles).powi(2) - amplitude(on_horizon).powi(2)) / 3.0).sqrt()
  matrix: List<F64> = [amplitude(on_horizon), 0.0, 0.0, 0.0, 0.0, 0.0, rise, 0.0]
  holds(Mix { order: 1, speakers: rigs.ring(2, 0.0), matrix })
}

test holds_with {
  0.0, 0.0       => true
  -0.85, 1.85    => true
  0.85, 1.85     => true
  -1.001, 0.0    => false
  1.001, 1.5     => false
  0.0, 2.001     => false
  F64.nan(), 0.0 => false
}

test "the narrowest dip or bump of an order is noticed and measured, wherever it is" (seed: u32) {
  var rng = random.new(seed)
  (order, sign) = (1 + rng.below(7), [-1.0, 1.0][rng.below(2)])
  (elevation, limit) = [(0.0, 1.0), (90.0, 2.0), (180.0 * rng.float() - 90.0, 2.0)][rng.below(3)]
  beam = harmonics.encode(sphere.direction(360.0 * rng.float(), elevation), order)
  var matrix = beam.map(channel => channel * (amplitude(sign * limit) - 1.0) / F64(beam.size))
  matrix[0] += 1.0
  mix = Mix { order, speakers: rigs.ring(1, 0.0), matrix }
  expect not holds(mix)
  expect worst(mix).is_near(limit, 0.001)
}

test "the samples are as close together as the margin needs" (seed: u32) {
  var rng = random.new(seed)
  order = 1 + rng.below(7)
  samples = errors_all_around(SortedMix(Mix.shared(rigs.ring(1, 0.0), order)))
  for source in rigs.scattered(edit rng, 20, -90) + rigs.ring(20, 88.0 + 2.0 * rng.float()) {
    expect samples.any(sample => sample.direction.dot(source) > (0.23 / F64(2 * order)).cos())
  }
}
