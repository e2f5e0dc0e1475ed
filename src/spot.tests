import random
import ./layout
import ./rigs
import ./textbook

test "a speaker that's missing from an even layout is put back" {
  var speakers = rigs.octahedron()
  missing = speakers.remove(each(0, 2, 5))
  expect sphere.degrees_between(suggest(speakers, 1, -90).place.direction(), missing) < 5.0
}

test "the spot is never below the lowest elevation" {
  lowest = each(0, -15)
  spot = suggest(rigs.ring(3, 40.0) + rigs.ring(1, 90.0), each(0, 1), lowest).place
  expect spot.elevation >= lowest
}

test "no layout at ear height gets a lower spot, at any order and any lowest elevation" (
  seed: u32,
) {
  var rng = random.new(seed)
  is_polar = rng.below(2) == 0
  var text: Text = if is_polar { "name,azimuth,elevation,distance" } else { "name,x,z,y" }
  for at in 0..=rng.below(10) {
    text.add("\ns{at},{rng.below(361) - 180},0,{1 + rng.below(99)}")
  }

  lowest = if rng.below(2) == 0 { -90 } else { -rng.below(91) }
  expect suggest(layout.playing(layout.parse(text)), rng.below(4), lowest).place.elevation >= 0
}

test "it allows for the order that one more speaker makes possible" {
  expect suggest(rigs.ring(3, 0.0), 3, -90).mix.order == 1
  expect suggest(rigs.ring(3, 0.0), 0, -90).mix.order == 0
}

test "a lone speaker gets a partner opposite it" {
  spot = suggest(rigs.ring(1, 0.0), 3, -90).place
  expect (spot.azimuth, spot.elevation) == (180, 0)
}

test "at order 0, no direction in reach is farther from the speakers than the spot" (seed: u32) {
  var rng = random.new(seed)
  (angles, lowest) = (rigs.angles(edit rng), [-90, 0, -rng.below(91)][rng.below(3)])
  speakers = angles.map(((azimuth, elevation)) => sphere.direction(azimuth, elevation))
  spot = suggest(speakers, 0, lowest).place
  expect spot.elevation >= lowest

  // Rounding can move it by half a degree each way.
  width = textbook.clearance(angles, (F64(spot.azimuth), F64(spot.elevation)))
  expect width > textbook.largest_clearance(angles, lowest) - 0.71
  expect suggest(speakers.reversed(), 0, lowest).place == spot
}

test "trying every point of a grid finds nothing better" {
  // In the last room, a search from the widest gap alone ends far from the best spot.
  (count, lowest) = each((5, -90), (5, -10), (8, -30))
  speakers = rigs.lopsided()[..count]
  sounds = TestSounds(1, :above(lowest))
  suggested = sounds.score(suggest(speakers, 1, lowest).mix).cost
  for patch in sphere.grid(40) {
    if not fit.is_in_reach(patch.direction, lowest) { continue }
    expect suggested
      <= sounds.score(fit.best_mix(speakers + [patch.direction], 1, :above(lowest))).cost
  }
}

test "the search ends at the very same spot, however the speakers are listed" {
  speakers = rigs.lopsided()
  gaps = widest_gaps(speakers, -90)[..2]
  expect best_of(gaps, speakers, 1, -90) == best_of(gaps, speakers.reversed(), 1, -90)
}

test "a position's derivatives agree with small moves" {
  (sounds, mix) = (TestSounds(1, :above(-30)), Mix.panned(rigs.lopsided(), 1))
  here = Position.near(mix.speakers[3], -30)
  var at_here = copy mix
  at_here.speakers[3] = here.direction()
  score = sounds.score(at_here)

  (axis, moved) = each(
    (0, Position { ..here, turn: here.turn + 1e-6 }),
    (1, Position { ..here, lift: here.lift + 1e-6 }),
  )

  var at_moved = copy mix
  at_moved.speakers[3] = moved.direction()
  measured = (sounds.score(at_moved).cost - score.cost) / 1e-6
  expect here.slopes(score.by_speaker[3])[axis].is_near(measured, 1e-4)
}
