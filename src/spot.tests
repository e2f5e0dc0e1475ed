import random
import ./layout
import ./rigs
import ./textbook

test "a speaker that's missing from an even layout is put back" {
  var speakers = rigs.octahedron()
  missing = speakers.remove(each(0, 2, 5))
  expect sphere.degrees_between(suggest(speakers, 1, :above(-90)).place.direction(), missing) < 5.0
}

test "the spot is never below the lowest elevation" {
  lowest = each(0, -15)
  spot = suggest(rigs.ring(3, 40.0) + rigs.ring(1, 90.0), each(0, 1), :above(lowest)).place
  expect spot.elevation >= lowest
}

test "no layout at ear height gets a lower spot, at any order and any lowest elevation" (
  seed: u32,
) {
  var rng = random.new(seed)
  is_polar = rng.below(2) == 0
  var text: Text = if is_polar { "name,azimuth,elevation,distance" } else { "name,x,z,y" }
  for at in 0..=rng.below(10) {
    text.add("\ns{at},{rng.below(361) - 180},0,{1 + rng.below(99)}")
  }

  lowest = if rng.below(2) == 0 { -90 } else { -rng.below(91) }
  expect suggest(
    layout.playing(layout.parse(text).speakers),
    rng.below(4),
    :above(lowest),
  ).place.elevation >= 0
}

test "it allows for the order that one more speaker makes possible" {
  expect suggest(rigs.ring(3, 0.0), 3, :above(-90)).mix.order == 1
  expect suggest(rigs.ring(3, 0.0), 0, :above(-90)).mix.order == 0
}

test "a lone speaker gets a partner opposite it" {
  spot = suggest(rigs.ring(1, 0.0), 3, :above(-90)).place
  expect (spot.azimuth, spot.elevation) == (180, 0)
}

test "at order 0, no direction in reach is farther from the speakers than the spot" (seed: u32) {
  var rng = random.new(seed)
  (angles, lowest) = (rigs.angles(edit rng), [-90, 0, -rng.below(91)][rng.below(3)])
  speakers = angles.map(((azimuth, elevation)) => sphere.direction(azimuth, elevation))
  spot = suggest(speakers, 0, :above(lowest)).place
  expect spot.elevation >= lowest

  // Rounding can move it by half a degree each way.
  width = textbook.clearance(angles, (F64(spot.azimuth), F64(spot.elevation)))
  expect width > textbook.largest_clearance(angles, lowest) - 0.71
  expect suggest(speakers.reversed(), 0, :above(lowest)).place == spot
}

test "trying every point of a grid finds nothing better" {
  // In the last room, a search from the widest gap alone ends far from the best spot.
  (count, lowest) = each((5, -90), (5, -10), (8, -30))
  speakers = rigs.lopsided()[..count]
  sounds = TestSounds(1, :above(lowest))
  suggested = sounds.score(suggest(speakers, 1, :above(lowest)).mix).cost
  for patch in sphere.grid(40) {
    if not Scope.above(lowest).has(patch.direction) { continue }
    expect suggested
      <= sounds.score(fit.best_mix(speakers + [patch.direction], 1, :above(lowest))).cost
  }
}

test "the search ends at the very same spot, however the speakers are listed" {
  speakers = rigs.lopsided()
  gaps = widest_gaps(speakers, :above(-90))[..2]
  expect best_of(gaps, SortedSpeakers(speakers), 1, :above(-90))
    == best_of(gaps, SortedSpeakers(speakers.reversed()), 1, :above(-90))
}

test "a position's derivatives agree with small moves" {
  (sounds, mix) = (TestSounds(1, :above(-30)), Mix.panned(rigs.lopsided(), 1))
  here = Position.near(mix.speakers[3], :above(-30))
  var at_here = copy mix
  at_here.speakers[3] = here.direction()
  score = sounds.score(at_here)

  (axis, moved) = each(
    (0, Position { ..here, turn: here.turn + 1e-6 }),
    (1, Position { ..here, lift: here.lift + 1e-6 }),
  )

  var at_moved = copy mix
  at_moved.speakers[3] = moved.direction()
  measured = (sounds.score(at_moved).cost - score.cost) / 1e-6
  expect here.slopes(score.by_speaker[3])[axis].is_near(measured, 1e-4)
}

test "on the horizon, a speaker that's missing from an even ring is put back, and raises the order" {
  var speakers = rigs.ring(5, 0.0)
  missing = speakers.remove(each(0, 3))
  suggested = suggest(speakers, 3, :horizon)
  expect sphere.degrees_between(suggested.place.direction(), missing) < 1.5
  expect suggested.mix.order == 2
}

test "on the horizon, trying every fifth azimuth finds nothing better" {
  (count, order) = each((4, 1), (5, 2), (7, 2))
  speakers = rigs.lopsided()[..count]
  sounds = TestSounds(order, :horizon)
  suggested = sounds.score(suggest(speakers, order, :horizon).mix).cost
  for added in rigs.ring(72, 0.0) {
    expect suggested <= sounds.score(fit.best_mix(speakers + [added], order, :horizon)).cost + 1e-3
  }
}

test "in any room, neither whole azimuth beside the spot is better" (seed: u32) {
  var rng = random.new(seed)
  speakers = rigs.scattered(edit rng, 2 + rng.below(5), -30)
  suggested = suggest(speakers, 2, :horizon)
  sounds = TestSounds(suggested.mix.order, :horizon)
  for turn in [-1, 1] {
    beside = sphere.direction(F64(suggested.place.azimuth + turn), 0.0)
    mix = fit.best_mix(speakers + [beside], suggested.mix.order, :horizon)
    expect sounds.score(suggested.mix).cost <= sounds.score(mix).cost + 1e-3
  }
}

test "at order 0, no direction on the horizon is farther from the speakers than the spot" (
  seed: u32,
) {
  var rng = random.new(seed)
  angles = rigs.angles(edit rng)
  speakers = angles.map(((azimuth, elevation)) => sphere.direction(azimuth, elevation))
  spot = suggest(speakers, 0, :horizon).place
  expect suggest(speakers.reversed(), 0, :horizon).place == spot

  // Rounding can move it by half a degree.
  width = textbook.clearance(angles, (F64(spot.azimuth), F64(spot.elevation)))
  for tenths in 0..3600 {
    expect width > textbook.clearance(angles, (F64(tenths) / 10.0, 0.0)) - 0.501
  }
}
