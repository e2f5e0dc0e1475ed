// Measures a finished mix, in many more directions than it was fitted to.
import parallel
import ./harmonics
import ./mixing { Impression, Mix }
import ./peaks
import ./scopes { Scope }
import ./sorting { SortedMix }
import ./sphere { Direction }

// The largest errors that count as good. Those up to twice as large are fair.
pub const good_direction = 10.0
pub const good_blur = 10.0
pub const good_loudness = 1.0

// Poor directions that are this close together are reported as one place.
const same_place = 25.0
const max_weak_places = 3

// A twentieth of a degree apart.
const horizon_readings = 7200

// Too small to move an average, but a poor peak then keeps the poor share from being 0%.
const peak_area = 1e-9

pub type Verdict = good | fair | poor

// `loudness` is in decibels, and the rest in degrees. `blur` is the spread beyond the order's
// ideal.
pub data Errors { direction: F64, spread: F64, blur: F64, loudness: F64 }

pub fn errors_at(mix: Mix, source: Direction, scope: Scope) -> Errors {
  whole = mix.hear(source)
  heard = Impression { ..whole, energy_vector: scope.judged(whole.energy_vector) }
  Errors {
    direction: heard.direction_error(source),
    spread: heard.spread(),
    blur: max(heard.spread() - scope.ideal_spread(mix.order), 0.0),
    loudness: heard.loudness(),
  }
}

// The worst of the errors, as a multiple of what counts as good.
pub fn Errors.severity(self) -> F64 {
  max(max(@direction / good_direction, @blur / good_blur), @loudness.abs() / good_loudness)
}

pub fn Errors.verdict(self) -> Verdict {
  if @severity() <= 1.0 { :good } else if @severity() <= 2.0 { :fair } else { :poor }
}

pub data Reading { source: Direction, area: F64, errors: Errors }

// Readings at most about two degrees apart, for the directions of the scope, and one more
// where each error is worst.
pub type Survey { sorted: SortedMix, scope: Scope, readings: List<Reading> }

pub fn Survey.new(given: Mix, scope: Scope) -> Survey {
  sorted = SortedMix(given)
  mix = sorted.mix
  patches = match scope {
    :above(lowest) => sphere.spiral(10_000 + 16 * harmonics.channel_count(mix.order), lowest)
    :horizon => sphere.horizon(horizon_readings)
  }

  readings = parallel.map(patches, patch => Reading {
    source: patch.direction,
    area: patch.area,
    errors: errors_at(mix, patch.direction, scope),
  })

  worst = [
    worst_reading(sorted, scope, readings, errors => errors.direction),
    worst_reading(sorted, scope, readings, errors => errors.spread),
    worst_reading(sorted, scope, readings, errors => errors.loudness.abs()),
  ]

  Survey { sorted, scope, readings: readings + worst }
}

fn worst_reading(
  sorted: SortedMix,
  scope: Scope,
  readings: [Reading],
  measure: pure fn(Errors) -> F64,
) -> Reading {
  mix = sorted.mix
  samples = readings.map(reading => peaks.Sample {
    direction: reading.source,
    height: measure(reading.errors),
  })

  source = match scope {
    :above(lowest) =>
      peaks.highest(samples, lowest, toward => measure(errors_at(mix, toward, scope)))
    :horizon => peaks.highest_on_horizon(samples, toward => measure(errors_at(mix, toward, scope)))
  }

  Reading { source, area: peak_area, errors: errors_at(mix, source, scope) }
}

pub fn Survey.mean(self, measure: fn(Errors) -> F64) -> F64 {
  total = @readings.sum(reading => reading.area * measure(reading.errors))
  total / @readings.sum(reading => reading.area)
}

pub fn Survey.largest(self, measure: fn(Errors) -> F64) -> F64 {
  @readings.map(reading => measure(reading.errors)).max() else panic("the top half is in reach")
}

// From 0 to 1.
pub fn Survey.share(self, verdict: Verdict) -> F64 {
  @mean(errors => if errors.verdict() == verdict { 1.0 } else { 0.0 })
}

// The worst direction of each poor region, starting with the worst of all. Each is measured in
// whole degrees, as it's printed, since the errors on a peak can be far from those half a degree
// away.
pub fn Survey.weak_places(self) -> List<Reading> {
  rounded = parallel.map(@readings.filter(is_poor), reading => {
    source = sphere.in_whole_degrees(reading.source)
    Reading { ..reading, source, errors: errors_at(@sorted.mix, source, @scope) }
  })

  poor = rounded.filter(is_poor).sorted_by(reading => -reading.errors.severity())
  near = same_place.to_radians().cos()

  var places = List<Reading>()
  for at, reading in poor {
    if poor[..at].any(worse => worse.source.dot(reading.source) > near) { continue }
    places.push(reading)
    if places.size == max_weak_places { break }
  }

  places
}

fn is_poor(reading: Reading) -> Bool { reading.errors.verdict() == :poor }
