import random
import ./layout
import ./rigs

// These aren't the directions that the matrix was fitted to.
fn probes() -> List<Direction> { sphere.grid(150).map(patch => patch.direction) }

fn mean_direction_error(mix: Mix, sources: [Direction]) -> F64 {
  sources.sum(source => mix.hear(source).direction_error(source)) / F64(sources.size)
}

test "even layouts reach the best that theory allows" {
  (speakers, order, spread) = each((rigs.octahedron(), 1, 54.74), (rigs.icosahedron(), 2, 39.23))
  mix = best_mix(speakers, order, :above(-90))
  for source in probes() {
    heard = mix.hear(source)
    expect heard.direction_error(source) < 0.1
    expect heard.spread() < spread + 0.1
    expect heard.loudness().abs() < 0.01
  }
}

test "on a lopsided layout, it does much better than panning" {
  (panned, fitted) = (Mix.panned(rigs.lopsided(), 2), best_mix(rigs.lopsided(), 2, :above(-90)))
  expect mean_direction_error(fitted, probes()) < 0.7 * mean_direction_error(panned, probes())
  expect probes().any(source => panned.hear(source).loudness().abs() > 0.5)
  expect probes().all(source => fitted.hear(source).loudness().abs() < 0.2)
}

test "a dome that gives up on the floor is sharper above it, and as loud everywhere" {
  dome = rigs.ring(6, 0.0) + rigs.ring(4, 45.0, 45.0) + rigs.ring(1, 90.0)
  (whole, upper) = (best_mix(dome, 2, :above(-90)), best_mix(dome, 2, :above(0)))
  above = probes().filter(source => source.z > 0.0)
  sharpening = above.sum(source => whole.hear(source).spread() - upper.hear(source).spread())
  expect sharpening / F64(above.size) > 2.0
  expect mean_direction_error(upper, above) < 2.0
  expect probes().all(source => upper.hear(source).loudness().abs() < 0.5)
}

test "awkward layouts keep the loudness, and don't cancel the bass" {
  one = rigs.ring(1, 0.0)
  (speakers, order) = each(
    (one, 0),
    (rigs.ring(2, 0.0), 0),
    (one + one + one + one, 1),
    (rigs.ring(2, 0.0) + rigs.ring(2, 0.0), 1),
    (rigs.ring(4, 85.0), 1),
    (rigs.ring(9, 0.0), 2),
  )

  mix = best_mix(speakers, order, :above(each(-90, 0)))
  for source in probes() {
    expect mix.hear(source).loudness().abs() < 1.5
    expect mix.gains(harmonics.encode(source, order)).sum() > 0.5
  }
}

test "wherever the speakers hang, the loudness holds to a decibel" (seed: u32) {
  var rng = random.new(seed)
  height = rng.float() * 180.0
  speakers = List.filled_by(1 + rng.below(10), _ => {
    sphere.direction(rng.float() * 360.0, (rng.float() - 0.5) * height)
  })

  scope = Scope.above(-rng.below(91))
  mix = best_mix(speakers, scope.usable_order(3, speakers.size), scope)
  expect probes().all(source => mix.hear(source).loudness().abs() < 1.0)
}

test "wherever the speakers hang, sounds from there keep their direction and focus" (seed: u32) {
  var rng = random.new(seed)
  (count, lowest) = (4 + rng.below(14), -rng.below(91))
  speakers = rigs.scattered(edit rng, count, lowest)
  mix = best_mix(speakers, Scope.above(lowest).usable_order(3, count), :above(lowest))

  // An order can't tell apart directions that are much closer than its ideal spread.
  ideal = mixing.ideal_spread(mix.order)
  expect mean_direction_error(mix, speakers) < ideal / 2.0
  expect speakers.sum(source => mix.hear(source).spread()) / F64(count) < ideal + 10.0
}

test "an exact ring does as well as one that hangs a tenth of a degree off" {
  exact = rigs.ring(8, 30.0)
  askew = exact[1..] + [sphere.direction(0.1, 30.1)]
  above = probes().filter(source => source.z > 0.0)
  (even, uneven) = (best_mix(exact, 1, :above(0)), best_mix(askew, 1, :above(0)))
  expect mean_direction_error(even, above) < mean_direction_error(uneven, above) + 0.5
  expect above.all(source => even.hear(source).loudness().abs() < 0.1)
}

// How much the cost falls if the best mix is shaken a little, and then searched from again.
fn cost_left(speakers: [Direction], lowest: Lowest, seed: u32) -> F64 {
  mix = best_mix(speakers, Scope.above(lowest).usable_order(3, speakers.size), :above(lowest))

  // Speakers that share a direction act as one, so they're shaken alike.
  var shaken = List<F64>()
  for at, speaker in speakers {
    var noise = random.new(seed + (speakers.find(speaker) else panic("it's one of them")))
    shaken.append(mix.row(at).map(gain => gain + 1e-4 * (noise.float() - 0.5)))
  }

  sounds = TestSounds(mix.order, :above(lowest))
  nearby = minimize.search(shaken, 100, matrix => {
    score = sounds.score(Mix { ..mix, matrix })
    Slope { cost: score.cost, gradient: score.by_matrix }
  })

  sounds.score(mix).cost - nearby.cost
}

// A cost of 1 is poor. This allows for the last steps, which the search leaves out.
const negligible_cost = 0.03

test "in any room, no much better matrix lies downhill from the one that's found" (seed: u32) {
  var rng = random.new(seed)
  expect cost_left(rigs.planned(edit rng), -45 * rng.below(3), seed) < negligible_cost
}

test "the search goes on for long enough to leave a gentle ridge" {
  speakers = [(168.0, 64.0), (134.0, 34.0), (157.0, 3.0), (150.0, 46.0)].flat_map(
    ((azimuth, elevation)) => rigs.mirrored(sphere.direction(azimuth, elevation))
  )
  expect cost_left(speakers, 0, 0) < negligible_cost
}

test "a speaker with close neighbors still plays" {
  mix = best_mix(rigs.lopsided(), 2, :above(-90))
  for speaker in 0..10 { expect mix.row(speaker).sum(gain => gain * gain) > 0.009 }
}

test "the gradient agrees with small changes to the matrix" {
  sounds = TestSounds(2, each(Scope.above(-20), Scope.horizon))
  var mix = Mix.panned(rigs.lopsided(), 2)
  for channel in 0..9 { mix.matrix[channel] *= 0.2 }  // The first speaker is nearly idle.

  at = each(0, 13, 47, 89)
  var above = copy mix, below = copy mix
  above.matrix[at] += 1e-6
  below.matrix[at] -= 1e-6
  measured = (sounds.score(above).cost - sounds.score(below).cost) / 2e-6
  expect sounds.score(mix).by_matrix[at].is_near(measured, 1e-5)
}

// A sound's error of direction and its spread, with the height dropped.
fn heard_around(mix: Mix, azimuth: F64, elevation: F64) -> (F64, F64) {
  heard = mix.hear(sphere.direction(azimuth, elevation)).energy_vector
  error = sphere.degrees_between(vec3(heard.x, heard.y, 0.0), sphere.direction(azimuth, 0.0))
  (error, heard.xy().length().acos().to_degrees())
}

fn check_even_ring(order: Order, count: Int, turn: F64) {
  mix = best_mix(rigs.ring(count, 0.0, turn), order, :horizon)
  for azimuth in 0..360 {
    (error, spread) = heard_around(mix, F64(azimuth), 0.0)
    expect error <= 1.0 and spread <= 90.0 / F64(order + 1) + 3.0
    for elevation in -45..=45 by 15 {
      expect heard_around(mix, F64(azimuth), F64(elevation)).0 <= 10.0
    }
  }
}

test "the smallest even ring for an order is sharp on the horizon, and true above and below" {
  order = each(1, 2, 3, 4, 7)
  check_even_ring(order, 2 * order + 2, 0.0)
}

test "any larger even ring is sharp on the horizon and true above and below, however it's turned" (
  seed: u32,
) {
  var rng = random.new(seed)
  order = 1 + rng.below(4)
  check_even_ring(order, 2 * order + 2 + rng.below(1 + rng.below(30)), 360.0 * rng.float())
}

test "on the horizon, sounds from the speakers' azimuths keep their direction and focus" (
  seed: u32,
) {
  var rng = random.new(seed)
  azimuths = List.filled_by(3 + rng.below(10), _ => 360.0 * rng.float())
  speakers = azimuths.map(azimuth => sphere.direction(azimuth, 40.0 * rng.float() - 20.0))
  mix = best_mix(speakers, Scope.horizon.usable_order(3, speakers.size), :horizon)
  heard = azimuths.map(azimuth => heard_around(mix, azimuth, 0.0))
  ideal = 90.0 / F64(mix.order + 1)
  expect heard.sum(errors => errors.0) / F64(heard.size) < ideal / 2.0
  expect heard.sum(errors => errors.1) / F64(heard.size) < ideal + 10.0
}

test "on the horizon, a sound from below is played like its mirror image" {
  mix = best_mix(rigs.lopsided(), 3, :horizon)
  expect mix.hear(sphere.direction(50.0, -35.0)) == mix.hear(sphere.direction(50.0, 35.0))
}

// The worst loudness error at one elevation.
fn loudness_error_at(mix: Mix, elevation: Int) -> F64 {
  errors = rigs.ring(180, F64(elevation)).map(source => mix.hear(source).loudness().abs())
  errors.max() else panic("there are sources")
}

fn check_loudness(mix: Mix) {
  expect loudness_error_at(mix, 0) <= 1.0
  for elevation in -90..=90 by 3 { expect loudness_error_at(mix, elevation) <= 2.0 }
}

test "in any room on the horizon, no sound is lost, and the directions aren't given up" (
  seed: u32,
) {
  var rng = random.new(seed)
  speakers =
    rigs.angles(edit rng).map(((azimuth, elevation)) => sphere.direction(azimuth, elevation))
  order = Scope.horizon.usable_order(1 + rng.below(5), speakers.size)
  mix = best_mix(speakers, order, :horizon)
  check_loudness(mix)
  expect order == 0 or mix != Mix.shared(speakers, order)
}

test "a search that strays too far in loudness is made again, and at last all share the sound" {
  speakers = [(56.0, 56.0), (136.0, 39.0), (209.0, -39.0)].map(
    ((azimuth, elevation)) => sphere.direction(azimuth, elevation)
  )
  (given_up, repeated) = (best_mix(speakers, 1, :horizon, 1), best_mix(speakers, 1, :horizon))
  expect given_up == Mix.shared(speakers, 1)
  check_loudness(given_up)
  check_loudness(repeated)
  expect heard_around(repeated, 209.0, 0.0).0 < 20.0
}

// A position in tenths, and another way to write its direction.
fn twins(edit rng: random.Rng, is_polar: Bool) -> List<Text> {
  positions: List<[Int; 3]> = if not is_polar {
    (x, y, z) = (1 + rng.below(50), rng.below(101) - 50, rng.below(3) * rng.below(20))
    (near, far) = (1 + rng.below(3), 3 + rng.below(9))
    [[x * near, y * near, z * near], [x * far, y * far, z * far]]
  } else if rng.below(4) == 0 {
    pole = [900, -900][rng.below(2)]
    [[rng.below(3600), pole, 30], [-rng.below(3600), pole, 45]]
  } else {
    (azimuth, elevation) = (rng.below(3601), rng.below(2) * rng.below(900))
    [[azimuth, elevation, 30], [azimuth - 3600, elevation, 45]]
  }

  positions.map(position => position.map(tenths => "{tenths}e-1").join(","))
}

test "speakers in one direction get one mix, however they're written and listed" (seed: u32) {
  var rng = random.new(seed), rows = List<Text>()
  is_polar = each(true, false)
  for pair in 0..2 + rng.below(4) {
    for at, position in twins(edit rng, is_polar) { rows.push("{pair}{at},{position}") }
  }

  heading: Str = if is_polar { "name,azimuth,elevation,distance" } else { "name,x,y,z" }
  scope = [Scope.horizon, Scope.above(-90), Scope.above(-rng.below(91))][rng.below(3)]
  order = scope.usable_order(1 + rng.below(3), rows.size)

  // The first list has each pair side by side, and the second is shuffled.
  var gains = Map<Text, List<F64>>()
  for _ in 0..2 {
    speakers = layout.parse("{heading}\n{rows.join("\n")}").speakers
    mix = best_mix(layout.playing(speakers), order, scope)
    for at, speaker in speakers {
      expect gains.get_or_insert(speaker.name[..1], copy mix.row(at)) == mix.row(at)
    }

    rng.shuffle(edit rows)
  }
}
