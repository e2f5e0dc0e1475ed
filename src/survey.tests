import random
import ./rigs
import ./fit

fn verdict_for(direction: F64, blur: F64, loudness: F64) -> Verdict {
  Errors { direction, spread: 30.0 + blur, blur, loudness }.verdict()
}

test verdict_for {
  10.0, 10.0, -1.0    => :good
  10.1, 0.0, 0.0      => :fair
  0.0, 20.0, 0.0      => :fair
  0.0, 0.0, 1.1       => :fair
  20.1, 0.0, 0.0      => :poor
  0.0, 20.1, 0.0      => :poor
  0.0, 0.0, -2.1      => :poor
  F64.nan(), 0.0, 0.0 => :poor
}

// With one speaker overhead, a sound's direction is off by its angle from the zenith.
test "means and shares are by area, over the directions in reach" {
  mix = fit.best_mix(rigs.ring(1, 90.0), 0, :above(-90))
  (whole, upper) = (Survey(mix, :above(-90)), Survey(mix, :above(0)))
  expect whole.mean(errors => errors.direction).is_near(90.0, 0.01)
  expect whole.largest(errors => errors.direction).is_near(180.0, 0.01)
  expect upper.mean(errors => errors.direction).is_near(F64(1).to_degrees(), 0.02)
  expect upper.share(:poor).is_near(F64(20).to_radians().cos(), 0.01)
}

test "a mean doesn't lean toward the lowest elevation, or away from it" {
  lowest = each(-89, -60, -45, -21, -20, -1, 0)
  reach = F64(90 - lowest).to_radians()
  expected = (reach.sin() - reach * reach.cos()) / (1.0 - reach.cos())
  measured = Survey(fit.best_mix(rigs.ring(1, 90.0), 0, :above(lowest)), :above(lowest))
  expect measured.mean(errors => errors.direction).is_near(expected.to_degrees(), 0.02)
}

test "a poor patch that's too small for the grid still has a share" {
  // The gain rises with the elevation, and only passes 2 dB within a fifth of a degree of the
  // zenith.
  rise = (F64(10).pow(2.00001 / 20.0) - 1.0) / F64(3).sqrt()
  measured =
    Survey(Mix { order: 1, speakers: rigs.ring(1, 0.0), matrix: [1.0, 0.0, rise, 0.0] }, :above(0))
  expect 0.0 < measured.mean(errors => if errors.loudness > 2.0 { 1.0 } else { 0.0 }) < 1e-6
}

test "wherever the speakers hang, no sound is worse than the worst that's reported" (seed: u32) {
  var rng = random.new(seed)
  (count, lowest) = (1 + rng.below(10), -rng.below(91))
  speakers = rigs.scattered(edit rng, count, -rng.below(91))
  mix = fit.best_mix(speakers, Scope.above(lowest).usable_order(3, count), :above(lowest))
  measured = Survey(mix, :above(lowest))
  sources =
    rigs.ring(1, 90.0) + rigs.ring(360, F64(lowest)) + rigs.scattered(edit rng, 2000, lowest)
  tried = sources.map(source => errors_at(mix, source, :above(lowest)))

  // The allowances are the last places that the report prints.
  (direction, spread) =
    (measured.largest(errors => errors.direction), measured.largest(errors => errors.spread))
  loudness = measured.largest(errors => errors.loudness.abs())
  expect tried.all(errors => errors.direction < direction + 0.1)
  expect tried.all(errors => errors.spread < spread + 0.1)
  expect tried.all(errors => errors.loudness.abs() < loudness + 0.01)
}

test "wherever the speakers hang, there are at most three weak places, well apart" (seed: u32) {
  var rng = random.new(seed)
  (count, lowest) = (4 + rng.below(14), -rng.below(91))
  mix = Mix.panned(rigs.scattered(edit rng, count, -90), Scope.above(lowest).usable_order(3, count))
  places = Survey(mix, :above(lowest)).weak_places()
  expect places.size <= 3
  for at, place in places {
    expect sphere.elevation(place.source).round() >= F64(lowest)
    expect places[..at].all(other => sphere.degrees_between(other.source, place.source) > 24.999)
  }
}

// Order 9's last channel has 18 lobes around the horizon. Here each is far too loud, and more so
// toward the front, so that the worst ones are neighbors.
test "poor peaks that are 20° apart are named as one place" {
  var matrix = List.filled(200, 0.0)
  (matrix[0], matrix[3], matrix[199]) = (300.0, 100.0, 300.0)
  places = Survey(Mix { order: 9, speakers: rigs.ring(2, 0.0), matrix }, :above(0)).weak_places()
  expect places.size == 1
  expect sphere.degrees_between(places[0].source, sphere.direction(0.0, 0.0)) < 2.0
}

test "an even layout is good everywhere" {
  even = Survey(fit.best_mix(rigs.octahedron(), 1, :above(-90)), :above(-90))
  expect even.share(:good) == 1.0
  expect even.weak_places().is_empty()
}

test "a flat ring is weak straight up and straight down" {
  places = Survey(Mix.panned(rigs.ring(6, 0.0), 1), :above(-90)).weak_places()
  expect places.map(place => place.source.z.round_to(2)).sorted() == [-1.0, 1.0]
}

test "a speaker straight overhead gives the horizon no direction at all" {
  measured = Survey(Mix.shared(rigs.ring(1, 90.0), 0), :horizon)
  expect measured.largest(errors => errors.direction) == 90.0
  expect measured.mean(errors => errors.spread).is_near(90.0, 1e-9)
}

test "no sound on the horizon is worse than the worst that's reported" (seed: u32) {
  var rng = random.new(seed)
  speakers = rigs.scattered(edit rng, 1 + rng.below(12), -rng.below(91))
  mix = fit.best_mix(speakers, Scope.horizon.usable_order(5, speakers.size), :horizon)
  measured = Survey(mix, :horizon)
  expect measured.readings.all(reading => reading.source.z == 0.0)
  expect measured.weak_places().all(place => place.source.z == 0.0)

  (direction, spread) =
    (measured.largest(errors => errors.direction), measured.largest(errors => errors.spread))
  loudness = measured.largest(errors => errors.loudness.abs())
  for source in rigs.ring(36_000, 0.0, rng.float()) {
    errors = errors_at(mix, source, :horizon)
    expect errors.direction < direction + 0.1 or errors.spread > 85.0
    expect errors.spread < spread + 0.1 and errors.loudness.abs() < loudness + 0.01
  }
}
