// Checks that a mix for the horizon loses no part of a piece.
import parallel
import ./harmonics
import ./mixing { Mix }
import ./peaks { Sample }
import ./sphere { Direction, Patch }

// In decibels.
const limit_on_horizon = 1.0
const limit_at_any_height = 2.0

// A sound's energy is a polynomial of degree 2N in its direction. So by Bernstein's inequality, a
// sample that's d radians from its farthest swing has at least cos(2Nd) of that swing. These many
// samples keep 2Nd under 0.23, and the margin, in decibels, covers what they can then miss.
const samples_per_channel = 600
const horizon_samples_per_order = 60
const margin = 0.1

// If this is true, the limits hold in every direction, and not just in those that were tried.
pub fn holds(mix: Mix) -> Bool {
  on_horizon = errors_at(mix, sphere.horizon(horizon_samples_per_order * (mix.order + 1)))
  on_horizon.all(error => error.height <= limit_on_horizon - margin)
    and errors_all_around(mix).all(error => error.height <= limit_at_any_height - margin)
}

// The largest error of all directions, in decibels.
pub fn worst(given: Mix) -> F64 {
  mix = given.reordered(sphere.search_order(given.speakers))
  error_at(mix, peaks.highest(errors_all_around(mix), -90, toward => error_at(mix, toward)))
}

fn errors_all_around(mix: Mix) -> List<Sample> {
  errors_at(mix, sphere.grid(samples_per_channel * harmonics.channel_count(mix.order)))
}

fn errors_at(given: Mix, patches: [Patch]) -> List<Sample> {
  mix = given.reordered(sphere.search_order(given.speakers))
  parallel.map(patches, patch => Sample {
    direction: patch.direction,
    height: error_at(mix, patch.direction),
  })
}

fn error_at(mix: Mix, source: Direction) -> F64 { mix.hear(source).loudness().abs() }
