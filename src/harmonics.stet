// Real spherical harmonics, in ACN channel order, and how much detail each order can carry.
// Everything inside the program uses N3D weights, with which each channel has the same mean power.
import vectors
import ./sphere { Direction }

pub type Order = Int where it >= 0

pub fn channel_count(order: Order) -> Int { (order + 1) * (order + 1) }

// The order that a channel belongs to.
pub fn degree(channel: Size) -> Order { channel.isqrt() }

// The channels of a sound of amplitude 1 that comes from `source`.
pub fn encode(source: Direction, order: Order) -> List<F64> {
  var channels = List.filled(channel_count(order), 0.0)

  // The Legendre functions are scaled as they're built, since their factorials would overflow.
  // `turn` is (x + iy)^m, which holds the cosine and the sine of m times the azimuth.
  var diagonal = 1.0, turn = vectors.vec2(1.0, 0.0)
  for m in 0..=order {
    var legendre = diagonal, lower_term = 0.0
    for n in m..=order {
      middle = n * n + n
      if m == 0 {
        channels[middle] = legendre
      } else {
        channels[middle + m] = F64(2).sqrt() * legendre * turn.x
        channels[middle - m] = F64(2).sqrt() * legendre * turn.y
      }

      next = F64(n + 1)
      factor = ((4.0 * next * next - 1.0) / (next * next - F64(m * m))).sqrt()
      (legendre, lower_term) = (factor * (source.z * legendre - lower_term), legendre / factor)
    }

    diagonal *= (F64(2 * m + 3) / F64(2 * m + 2)).sqrt()
    turn = turn.rotate(source.xy())
  }

  channels
}

// Rows of channels, without those that change sign when a sound is mirrored in the horizon.
pub fn same_above_and_below(rows: [F64], order: Order) -> List<F64> {
  List.filled_by(rows.size, at => {
    channel = at % channel_count(order)
    if (channel - degree(channel)) % 2 == 0 { rows[at] } else { 0.0 }
  })
}

// The sharpest focus that an even sphere of speakers can give at this order, as the length of the
// energy vector. It's the largest root of the next Legendre polynomial, found by Newton's method
// from Zotter and Frank's estimate.
pub fn ideal_focus(order: Order) -> F64 {
  var root = (137.9 / (F64(order) + 1.51)).to_radians().cos()
  for _ in 0..8 {
    (value, below) = (legendre_polynomial(order + 1, root), legendre_polynomial(order, root))
    slope = F64(order + 1) * (below - root * value) / (1.0 - root * root)
    root -= value / slope
  }

  root
}

// The weight of each channel that gives the ideal focus. These are known as the max-rE weights.
pub fn focus_weights(order: Order) -> List<F64> {
  focus = ideal_focus(order)
  List.filled_by(channel_count(order), channel => legendre_polynomial(degree(channel), focus))
}

fn legendre_polynomial(n: Order, x: F64) -> F64 {
  var value = 1.0, below = 0.0
  for k in 1..=n {
    (value, below) = ((F64(2 * k - 1) * x * value - F64(k - 1) * below) / F64(k), value)
  }

  value
}
