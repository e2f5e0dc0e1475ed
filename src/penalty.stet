// Scores how badly one test sound is reproduced, and says how that changes with each gain.
import ./mixing { Impression }
import ./sphere { Direction, Vector }

// The errors that cost about 1 each, in degrees and decibels. They set the trade between the three.
const direction_scale = 10.0
const blur_scale = 10.0
const loudness_scale = 0.7

// Energy can't tell a speaker's polarity, but at low frequencies speakers of opposite polarity
// cancel. So no more than this share of the energy, which even layouts need, is inverted for free.
const free_inverted_share = 0.08
const inverted_share_scale = 0.05

// Keeps the score smooth where the energy vector shrinks to nothing and has no direction.
const least_focus = 1e-3

// `weight` says how much the sound's direction and focus matter. Its loudness always does, once
// it's off by more than `slack` decibels.
pub data Goal { source: Direction, spread: F64, weight: F64, slack: F64 = 0.0 }

// The cost, and its derivative by each speaker's gain. Its gradient by a speaker's direction is
// `pull` times the square of that speaker's gain.
pub data Penalty { cost: F64, by_gain: List<F64>, pull: Vector }

pub fn of(goal: Goal, speakers: [Direction], gains: [F64]) -> Penalty {
  heard = Impression.of(speakers, gains)
  inverted_share = gains.sum(gain => min(gain, 0.0).powi(2)) / heard.energy

  (image, by_vector) = image_cost(goal, heard.energy_vector)
  (loudness, by_log_energy) = loudness_cost(heard, goal.slack)
  (polarity, by_share) = polarity_cost(inverted_share)

  by_gain = List.filled_by(gains.size, at => {
    is_inverted = if gains[at] < 0.0 { 1.0 } else { 0.0 }
    by_energy = by_vector.dot(speakers[at] - heard.energy_vector)
      + by_log_energy
      + by_share * (is_inverted - inverted_share)
    2.0 * gains[at] * by_energy / heard.energy
  })

  Penalty { cost: image + loudness + polarity, by_gain, pull: by_vector / heard.energy }
}

// The cost of direction and focus, and its gradient by the energy vector. It grows only as a
// logarithm, so that directions with no speaker near them can't spoil those that have one.
fn image_cost(goal: Goal, energy_vector: Vector) -> (F64, Vector) {
  focus = (energy_vector.length_squared() + least_focus * least_focus).sqrt()
  heard_from = energy_vector / focus
  cosine = heard_from.dot(goal.source)

  // For small errors, 2 - 2 cos is the square of the angle.
  stiffness = 2.0 / direction_scale.to_radians().powi(2)
  aim = 1.0 + stiffness * (1.0 - cosine)
  var cost = aim.ln(), gradient = (heard_from * cosine - goal.source) * (stiffness / aim / focus)

  // A sound that's sharper than the goal costs nothing.
  blur = (mixing.spread_of(focus) - goal.spread) / blur_scale
  if blur > 0.0 {
    blur_by_focus = -1.0 / (1.0 - focus * focus).sqrt() / blur_scale.to_radians()
    cost += (blur * blur).log1p()
    gradient += heard_from * (2.0 * blur / (1.0 + blur * blur) * blur_by_focus)
  }

  (cost * goal.weight, gradient * goal.weight)
}

// The cost, and its derivative by the natural logarithm of the energy.
fn loudness_cost(heard: Impression, slack: F64) -> (F64, F64) {
  error = heard.loudness()
  excess = (error - error.clamp(-slack, slack)) / loudness_scale
  (excess * excess, 2.0 * excess / loudness_scale * 10.0 / F64(10).ln())
}

// The cost, and its derivative by the share.
fn polarity_cost(inverted_share: F64) -> (F64, F64) {
  excess = max(inverted_share - free_inverted_share, 0.0) / inverted_share_scale
  (excess * excess, 2.0 * excess / inverted_share_scale)
}
