// Checks that a mix for the horizon loses no part of a piece.
import parallel
import ./harmonics
import ./mixing { Mix }
import ./peaks { Sample }
import ./sorting { SortedMix }
import ./sphere { Direction, Patch }

// In decibels.
const limit_on_horizon = 1.0
const limit_at_any_height = 2.0

// A sound's energy is a polynomial of degree 2N in its direction. So by Bernstein's inequality, a
// sample that's d radians from its farthest swing has at least cos(2Nd) of that swing. These many
// samples keep 2Nd under 0.23, and the margin, in decibels, covers what they can then miss.
const samples_per_channel = 600
const horizon_samples_per_order = 60
const margin = 0.1

// If this is true, the limits hold in every direction, and not just in those that were tried.
pub fn holds(mix: Mix) -> Bool {
  sorted = SortedMix(mix)
  on_horizon = errors_at(sorted, sphere.horizon(horizon_samples_per_order * (mix.order + 1)))
  on_horizon.all(error => error.height <= limit_on_horizon - margin)
    and errors_all_around(sorted).all(error => error.height <= limit_at_any_height - margin)
}

// The largest error of all directions, in decibels.
pub fn worst(mix: Mix) -> F64 {
  sorted = SortedMix(mix)
  peak = peaks.highest(errors_all_around(sorted), -90, toward => error_at(sorted, toward))
  error_at(sorted, peak)
}

fn errors_all_around(sorted: SortedMix) -> List<Sample> {
  errors_at(sorted, sphere.grid(samples_per_channel * harmonics.channel_count(sorted.mix.order)))
}

fn errors_at(sorted: SortedMix, patches: [Patch]) -> List<Sample> {
  parallel.map(patches, patch => Sample {
    direction: patch.direction,
    height: error_at(sorted, patch.direction),
  })
}

fn error_at(sorted: SortedMix, source: Direction) -> F64 {
  sorted.mix.hear(source).loudness().abs()
}
