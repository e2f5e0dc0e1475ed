import random
import ./rigs

const ahead = Goal { source: sphere.direction(0.0, 0.0), spread: 40.0, weight: 1.0 }

fn cost_of(gains: [F64]) -> F64 { of(ahead, rigs.ring(4, 0.0), gains).cost }

test "a sound in the right place costs nothing, and each fault costs something" {
  expect cost_of([1.0, 0.0, 0.0, 0.0]) < 1e-3
  misplaced = [0.93, 0.37, 0.0, 0.0]
  blurred = [0.7, 0.5, 0.0, 0.5]
  quiet = [0.9, 0.0, 0.0, 0.0]
  inverted = [-1.0, 0.0, 0.0, 0.0]
  expect cost_of(each(misplaced, blurred, quiet, inverted)) > 0.5
}

test "loudness costs nothing within its slack, on either side" {
  (decibels, cost) = each((0.9, 0.0), (-0.9, 0.0), (1.7, 1.0), (-1.7, 1.0))
  gains = [F64(10).pow(decibels / 20.0), 0.0, 0.0, 0.0]
  expect of(Goal { ..ahead, slack: 1.0 }, rigs.ring(4, 0.0), gains).cost.is_near(cost, 1e-3)
}

test "the derivatives agree with small changes to the gains" (seed: u32) {
  var rng = random.new(seed)
  speakers = rigs.lopsided()
  source = sphere.direction(rng.float() * 360.0, rng.float() * 180.0 - 90.0)
  slack = [0.0, 3.0 * rng.float()][rng.below(2)]
  goal = Goal { source, spread: rng.float() * 90.0, weight: rng.float(), slack }
  gains = List.filled_by(speakers.size, _ => rng.float() - 0.3)

  for at, derivative in of(goal, speakers, gains).by_gain {
    var above = copy gains, below = copy gains
    above[at] += 1e-7
    below[at] -= 1e-7
    measured = (of(goal, speakers, above).cost - of(goal, speakers, below).cost) / 2e-7
    expect derivative.is_near(measured, 1e-4 * (1.0 + measured.abs()))
  }
}
