// Finds a local minimum of a smooth function of many numbers, by the L-BFGS method.
import math

// A function's value and gradient at some point.
pub data Slope { cost: F64, gradient: List<F64> }

pub data Minimum { point: List<F64>, cost: F64 }

// How many recent steps are kept to estimate the curvature.
const memory = 12

// A step has to gain this share of what the gradient promised.
const sufficient_gain = 1e-4
const max_halvings = 30

// The search ends when a step gains less than this. Callers' costs are scaled so that 1 is poor.
const negligible_gain = 1e-9

// A step that was taken, and how the gradient changed along it.
data Step { moved: List<F64>, turned: List<F64>, curvature: F64 }

// Never returns a point that's worse than `start`.
pub fn search(start: [F64], max_steps: Int, evaluate: fn([F64]) -> Slope) -> Minimum {
  var point = copy start, here = evaluate(start), history = Deque<Step>()
  for _ in 0..max_steps {
    heading = downhill(here.gradient, history)
    (next_point, next) = line_search(point, here, heading, evaluate) else break

    moved = plus_scaled(next_point, -1.0, point)
    turned = plus_scaled(next.gradient, -1.0, here.gradient)
    curvature = math.dot(moved, turned)

    // Where the function curves downward, the estimate would point uphill, so it starts afresh.
    if curvature > 0.0 {
      history.push_back(Step { moved, turned, curvature })
    } else {
      history.clear()
    }

    if history.size > memory { _ = history.pop_front() }

    gain = here.cost - next.cost
    (point, here) = (next_point, next)
    if gain < negligible_gain { break }
  }

  Minimum { point, cost: here.cost }
}

// Halves the step until it gains enough. Returns none if no step does.
fn line_search(
  point: [F64],
  here: Slope,
  heading: [F64],
  evaluate: fn([F64]) -> Slope,
) -> (List<F64>, Slope)? {
  promised = -math.dot(here.gradient, heading)
  var length = 1.0
  for _ in 0..max_halvings {
    candidate = plus_scaled(point, length, heading)
    there = evaluate(candidate)
    if there.cost < here.cost and here.cost - there.cost >= sufficient_gain * length * promised {
      return (candidate, there)
    }

    length /= 2.0
  }

  none
}

// The step to the minimum, if the function curves as it did along the recent steps.
fn downhill(gradient: [F64], history: Deque<Step>) -> List<F64> {
  // With nothing known, it's kept short so as not to leap out of the valley that it starts in.
  latest = history.last()
    else return scaled(gradient, -0.1 / max(math.dot(gradient, gradient).sqrt(), 0.1))

  var heading = scaled(gradient, -1.0), shares = List.filled(history.size, 0.0)
  for at in reverse 0..history.size {
    shares[at] = math.dot(history[at].moved, heading) / history[at].curvature
    heading = plus_scaled(heading, -shares[at], history[at].turned)
  }

  heading = scaled(heading, latest.curvature / math.dot(latest.turned, latest.turned))
  for at, step in history {
    correction = shares[at] - math.dot(step.turned, heading) / step.curvature
    heading = plus_scaled(heading, correction, step.moved)
  }

  heading
}

fn scaled(xs: [F64], factor: F64) -> List<F64> { xs.map(x => x * factor) }

fn plus_scaled(base: [F64], factor: F64, xs: [F64]) -> List<F64> {
  require base.size == xs.size

  List.filled_by(base.size, at => base[at] + factor * xs[at])
}
