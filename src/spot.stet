// Finds the best spot for one more speaker. It's tried in several of the room's gaps, and in each
// it's moved along with the matrix until the two can do no better.
import parallel
import vectors { vec3 }
import ./fit { TestSounds }
import ./gap
import ./harmonics { Order }
import ./minimize { Slope }
import ./mixing { Mix }
import ./scopes { Scope }
import ./sorting { SortedSpeakers }
import ./sphere { Direction, Place }

const gaps_to_try = 12

// Enough to settle a position and to tell the gaps apart. The winner is then fitted in full.
const max_steps = 60

// How far a spot on the horizon is then moved at a time, in degrees, and what that has to gain.
const strides = [8, 4, 2, 1]
const least_gain = 1e-4

// `mix` is what the room would get with a speaker at `place`.
pub data Suggestion { place: Place, mix: Mix }

pub fn suggest(speakers: [Direction], requested: Order, scope: Scope) -> Suggestion {
  require not speakers.is_empty()

  // A room that's all at ear height is never told to hang a speaker lower.
  claim if speakers.all(speaker => speaker.z == 0.0) { result.place.elevation >= 0 }

  claim if scope is :horizon { result.place.elevation == 0 }

  // The promise is worked out for exactly the place that's named.
  claim identical(
    result.mix,
    fit.best_mix(
      speakers + [result.place.direction()],
      scope.usable_order(requested, speakers.size + 1),
      scope,
    ),
  )

  order = scope.usable_order(requested, speakers.size + 1)
  sorted = SortedSpeakers(speakers)

  // At order 0 there are no directions to keep, so it only fills the room more evenly.
  best = if order == 0 {
    gap.widest(sorted, scope)
  } else {
    best_of(widest_gaps(speakers, scope), sorted, order, scope)
  }

  // A room at ear height is its own mirror image, so a spot overhead is as good as one below.
  is_exactly_at_ear_height = speakers.all(speaker => speaker.z == 0.0)
  place = if scope is :horizon {
    Place.on_horizon(best_whole_azimuth(Place.nearest(best).azimuth, sorted, order))
  } else if is_exactly_at_ear_height {
    Place.nearest(best).mirrored_up()
  } else {
    Place.nearest(best)
  }

  Suggestion { place, mix: fit.best_mix(speakers + [place.direction()], order, scope) }
}

// Where the searches start. Each is the point of a grid that's in reach, and is farthest from the
// speakers and from the gaps before it.
fn widest_gaps(speakers: [Direction], scope: Scope) -> List<Direction> {
  count = 1000 + 16 * speakers.size
  patches = if scope is :horizon { sphere.horizon(count) } else { sphere.grid(count) }
  places = patches.map(patch => patch.direction).filter(place => scope.has(place))
  var crowding = List.filled(places.size, -1.0), gaps = List<Direction>()
  for speaker in speakers { add_crowding(edit crowding, places, speaker) }
  for _ in 0..gaps_to_try {
    widest = crowding.find_min_by(nearness => nearness) else panic("the top half is in reach")
    gaps.push(places[widest])
    add_crowding(edit crowding, places, places[widest])
  }

  gaps
}

// A place's crowding is the cosine of the angle to whatever is nearest.
fn add_crowding(edit crowding: [F64], places: [Direction], occupied: Direction) {
  for at, place in places { crowding[at] = max(crowding[at], place.dot(occupied)) }
}

data Trial { direction: Direction, cost: F64 }

fn best_of(gaps: [Direction], others: SortedSpeakers, order: Order, scope: Scope) -> Direction {
  sounds = TestSounds(order, scope)
  trials = parallel.map(
    gaps,
    start => settle(fit.first_guess(others.merged([start]), order, scope), sounds, scope),
  )
  (trials.min_by(trial => trial.cost) else panic("gaps were tried")).direction
}

// A full fit can end in another valley than the one that the spot settled in. So it's moved along
// the horizon for as long as the matrix that the room would really get scores better.
fn best_whole_azimuth(start: Int, others: SortedSpeakers, order: Order) -> Int {
  if order == 0 { return start }  // The widest gap is exact.

  sounds = TestSounds(order, :horizon)
  var best = start, least = cost_with(start, others, order, sounds)
  for stride in strides {
    loop {
      tried = [best - stride, best + stride]
        .map(azimuth => (azimuth, cost_with(azimuth, others, order, sounds)))
        .filter(((_, cost)) => cost < least - least_gain)
      (best, least) = tried.min_by(((_, cost)) => cost) else break
    }
  }

  best
}

fn cost_with(azimuth: Int, others: SortedSpeakers, order: Order, sounds: TestSounds) -> F64 {
  speakers = others.directions + [Place.on_horizon(azimuth).direction()]
  sounds.score(fit.best_mix(speakers, order, :horizon)).cost
}

// Optimizes the matrix together with the position of the last speaker.
fn settle(start: Mix, sounds: TestSounds, scope: Scope) -> Trial {
  (last, size) = (start.speakers.size - 1, start.matrix.size)
  first = Position.near(start.speakers[last], scope)
  found = minimize.search(start.matrix + [first.turn, first.lift], max_steps, point => {
    position = Position { turn: point[size], lift: point[size + 1], scope }
    speakers = start.speakers[..last] + [position.direction()]
    score = sounds.score(Mix { order: start.order, speakers, matrix: point[..size] })
    Slope { cost: score.cost, gradient: score.by_matrix + position.slopes(score.by_speaker[last]) }
  })

  position = Position { turn: found.point[size], lift: found.point[size + 1], scope }
  Trial { direction: position.direction(), cost: found.cost }
}

// A direction as two numbers that a search can change freely. `turn` is the azimuth in radians. The
// elevation follows the sine of `lift`, between the scope's lowest and highest, so it stays in it.
data Position { turn: F64, lift: F64, scope: Scope }

fn half_range(scope: Scope) -> F64 {
  (low, high) = scope.elevations()
  F64(high - low) / 2.0
}

// It stops just short of the ends of the range, where the sine is flat and a search would stick.
fn Position.near(toward: Direction, scope: Scope) -> Position {
  height = match scope {
    :above(lowest) => (sphere.elevation(toward) - F64(lowest)) / half_range(scope) - 1.0
    :horizon => 0.0
  }

  Position { turn: sphere.azimuth(toward).to_radians(), lift: (0.99 * height).asin(), scope }
}

fn Position.elevation(self) -> F64 {
  F64(@scope.elevations().0) + half_range(@scope) * (1.0 + @lift.sin())
}

fn Position.direction(self) -> Direction { sphere.direction(@turn.to_degrees(), @elevation()) }

// The derivatives by `turn` and `lift` of a cost that has this gradient by the direction.
fn Position.slopes(self, gradient: sphere.Vector) -> List<F64> {
  toward = @direction()
  leftward = vec3(-toward.y, toward.x, 0.0)
  upward = sphere.direction(@turn.to_degrees(), @elevation() + 90.0)
  [gradient.dot(leftward), gradient.dot(upward) * half_range(@scope).to_radians() * @lift.cos()]
}
