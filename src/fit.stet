// Optimizes a mixing matrix, so that test sounds from all around are reproduced well.
import math
import parallel
import vectors { vec3 }
import ./harmonics { Order }
import ./loudness
import ./minimize { Slope }
import ./mixing { Mix }
import ./penalty { Goal }
import ./scopes { Lowest, Scope }
import ./sorting { MergedSpeakers, SortedSpeakers }
import ./sphere { Direction, Vector }

// Sounds from below `Lowest` should still come from somewhere sensible, but mustn't cost the rest.
const weight_below_lowest = 0.03

// Nor must sounds with height cost those on the horizon, in a room that's designed for the horizon.
const weight_with_height = 0.1

// How far the loudness may stray at no cost in such a room, in decibels.
data Slack { on_horizon: F64, with_height: F64 }

// At order 1, a matrix that focuses the horizon is some 2 dB quieter at the poles, and no channel
// can lift both. So the horizon has to be a little loud.
table slack_at(order: Order) -> Slack {
  1    => Slack { on_horizon: 0.5, with_height: 1.2 }
  else => Slack { on_horizon: 0.0, with_height: 0.5 }
}

// The errors alone would often silence a speaker that has close neighbors, for a gain that nobody
// could hear. So it costs something to give a speaker less than this much of an even share.
const least_share = 0.1

// Later steps change the errors by much less than anyone could hear.
const max_steps = 400

// A matrix for the horizon that doesn't keep the loudness is searched for again, with this share of
// the weights and the slack.
const yielded_share = 0.5
const max_searches = 6

// How far a search starts from plain panning, as a share of a typical gain.
const nudge = 0.01

// A fixed number, so that the sums of floats are the same on any number of cores.
const parts = 8

// `area` is the share of all the sounds that this one stands for.
data TestSound { goal: Goal, channels: List<F64>, area: F64 }

pub type TestSounds { order: Order, scope: Scope, sounds: List<TestSound> }

// There are many more sounds than channels, so that a matrix can't go astray between them.
pub fn TestSounds.new(order: Order, scope: Scope) -> TestSounds {
  sounds = match scope {
    :above(lowest) => sounds_all_around(order, lowest)
    :horizon => sounds_on_horizon(order) + sounds_with_height(order)
  }

  TestSounds { order, scope, sounds }
}

fn sounds_all_around(order: Order, lowest: Lowest) -> List<TestSound> {
  spread = mixing.ideal_spread(order)
  sphere.grid(200 + 16 * harmonics.channel_count(order)).map(patch => {
    weight = if Scope.above(lowest).has(patch.direction) { 1.0 } else { weight_below_lowest }
    TestSound {
      goal: Goal { source: patch.direction, spread, weight },
      channels: harmonics.encode(patch.direction, order),
      area: patch.area,
    }
  })
}

fn sounds_on_horizon(order: Order) -> List<TestSound> {
  spread = Scope.horizon.ideal_spread(order)
  slack = slack_at(order).on_horizon
  sphere.horizon(120 + 24 * order).map(patch => TestSound {
    goal: Goal { source: patch.direction, spread, weight: 1.0, slack },
    channels: harmonics.encode(patch.direction, order),
    area: patch.area,
  })
}

// Each should be heard at its azimuth, which means less toward the poles, where it may spread all
// around. A sound below the horizon is played like its mirror image, so the upper half will do.
fn sounds_with_height(order: Order) -> List<TestSound> {
  focus = Scope.horizon.ideal_spread(order).to_radians().cos()
  slack = slack_at(order).with_height
  sphere.grid(200 + 16 * harmonics.channel_count(order))
    .filter(patch => patch.direction.z > 0.0)
    .map(patch => {
      across = patch.direction.xy().length()
      TestSound {
        goal: Goal {
          source: sphere.on_horizon(patch.direction),
          spread: mixing.spread_of(focus * across),
          weight: weight_with_height * across.powi(2),
          slack,
        },
        channels: harmonics.same_above_and_below(harmonics.encode(patch.direction, order), order),
        area: 2.0 * patch.area,
      }
    })
}

fn TestSounds.favor_loudness(edit self) {
  for edit sound in @sounds {
    sound.goal.weight *= yielded_share
    sound.goal.slack *= yielded_share
  }
}

// The cost of a mix, and its gradients by the matrix and by each speaker's direction.
pub data Score { cost: F64, by_matrix: List<F64>, by_speaker: List<Vector> }

// The cost is mostly the mean of the sounds' costs.
pub fn TestSounds.score(self, given: Mix) -> Score {
  require given.order == @order

  mix = Mix { ..given, speakers: given.speakers.map(speaker => @scope.judged(speaker)) }
  var score = parallel.fold(
    @sounds.size,
    parts,
    Score {
      cost: 0.0,
      by_matrix: List.filled(mix.matrix.size, 0.0),
      by_speaker: List.filled(mix.speakers.size, Vector.zero()),
    },
    (edit total, at) => @sounds[at].add_score(mix, edit total),
    (edit total, take part) => {
      total.cost += part.cost
      add_scaled(edit total.by_matrix, 1.0, part.by_matrix)
      for speaker, pull in part.by_speaker { total.by_speaker[speaker] += pull }
    },
  )

  add_idle_cost(mix, edit score)
  score
}

fn add_idle_cost(mix: Mix, edit total: Score) {
  count = F64(mix.speakers.size)
  for speaker in 0..mix.speakers.size {
    row = mix.row(speaker)
    energy = math.dot(row, row)
    shortfall = (least_share / count / energy).ln()
    if shortfall <= 0.0 { continue }
    total.cost += shortfall * shortfall / count
    first = speaker * row.size
    add_scaled(
      edit total.by_matrix[first..first + row.size],
      -4.0 * shortfall / count / energy,
      row,
    )
  }
}

fn TestSound.add_score(self, mix: Mix, edit total: Score) {
  gains = mix.gains(@channels)
  scored = penalty.of(@goal, mix.speakers, gains)
  total.cost += @area * scored.cost
  width = @channels.size
  for speaker, derivative in scored.by_gain {
    first = speaker * width
    add_scaled(edit total.by_matrix[first..first + width], @area * derivative, @channels)
    total.by_speaker[speaker] += scored.pull * (@area * gains[speaker] * gains[speaker])
  }
}

simd fn add_scaled(edit total: [F64], factor: F64, xs: [F64]) {
  require total.size == xs.size

  for at in 0..xs.size { total[at] += factor * xs[at] }
}

// Where a search starts. In a symmetrical room, panning and its gradient are symmetrical too, so a
// search from there would stay on the ridge between better, lopsided matrices. So each gain is
// moved a little, by a wave across the directions that lines up with no room's axes.
// Speakers that were merged are moved alike, so they stay together.
pub fn first_guess(merged: MergedSpeakers, order: Order, scope: Scope) -> Mix {
  speakers = merged.directions
  var mix = Mix.panned(speakers, order)
  width = harmonics.channel_count(order)
  size = nudge / F64(mix.matrix.size).sqrt()
  for at, edit gain in mix.matrix {
    phase = 1.0 + speakers[at / width].dot(vec3(3.1, 4.7, 5.9))
    gain += size * (phase * F64(1 + at % width)).sin()
  }

  // The test sounds have nothing in the channels that are left out here, so those stay at zero.
  if scope is :horizon {
    mix.matrix = harmonics.same_above_and_below(mix.matrix, order)
  }

  mix
}

pub fn best_mix(
  speakers: [Direction],
  order: Order,
  scope: Scope,
  searches: Int = max_searches,
) -> Mix {
  require not speakers.is_empty()

  claim result.order == order and identical(result.speakers, speakers)

  // No part of a piece is lost on the horizon, even if that costs it all its directions.
  claim if scope is :horizon {
    loudness.holds(result) or identical(result, Mix.shared(speakers, order))
  }

  // At order 0 a piece has no directions to keep, so all the speakers share it.
  if order == 0 { return Mix.shared(speakers, order) }

  sorted = SortedSpeakers(speakers)
  var sounds = TestSounds(order, scope)
  for _ in 0..searches {
    mix = Mix { order, speakers, matrix: sorted.unsorted_matrix(sounds.fit(sorted.merged())) }
    if scope is :above(_) or loudness.holds(mix) { return mix }
    sounds.favor_loudness()
  }

  Mix.shared(speakers, order)
}

fn TestSounds.fit(self, speakers: MergedSpeakers) -> Mix {
  start = first_guess(speakers, @order, @scope)
  found = minimize.search(start.matrix, max_steps, matrix => {
    score = @score(Mix { ..start, matrix })
    Slope { cost: score.cost, gradient: score.by_matrix }
  })

  Mix { ..start, matrix: found.point }
}
