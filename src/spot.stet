// Finds the best spot for one more speaker. It's tried in several of the room's gaps, and in each
// it's moved along with the matrix until the two can do no better.
import parallel
import vectors { vec3 }
import ./fit { Lowest, TestSounds }
import ./gap
import ./harmonics { Order }
import ./minimize { Slope }
import ./mixing { Mix }
import ./sphere { Direction, Place }

const gaps_to_try = 12

// Enough to settle a position and to tell the gaps apart. The winner is then fitted in full.
const max_steps = 60

// `mix` is what the room would get with a speaker at `place`.
pub data Suggestion { place: Place, mix: Mix }

pub fn suggest(speakers: [Direction], requested: Order, lowest: Lowest) -> Suggestion {
  require not speakers.is_empty()

  // A room that's all at ear height is never told to hang a speaker lower.
  claim if speakers.all(speaker => speaker.z == 0.0) { result.place.elevation >= 0 }

  // The promise is worked out for exactly the place that's named.
  claim identical(
    result.mix,
    fit.best_mix(
      speakers + [result.place.direction()],
      harmonics.usable_order(requested, speakers.size + 1),
      :above(lowest),
    ),
  )

  order = harmonics.usable_order(requested, speakers.size + 1)

  // At order 0 there are no directions to keep, so it only fills the room more evenly.
  best = if order == 0 {
    gap.widest(speakers, lowest)
  } else {
    best_of(widest_gaps(speakers, lowest), speakers, order, lowest)
  }

  // A room at ear height is its own mirror image, so a spot overhead is as good as one below.
  is_flat = speakers.all(speaker => speaker.z == 0.0)
  place = if is_flat { Place.nearest(best).mirrored_up() } else { Place.nearest(best) }
  Suggestion { place, mix: fit.best_mix(speakers + [place.direction()], order, :above(lowest)) }
}

// Where the searches start. Each is the point of a grid that's in reach, and is farthest from the
// speakers and from the gaps before it.
fn widest_gaps(speakers: [Direction], lowest: Lowest) -> List<Direction> {
  places = sphere.grid(1000 + 16 * speakers.size)
    .map(patch => patch.direction)
    .filter(place => fit.is_in_reach(place, lowest))
  var crowding = List.filled(places.size, -1.0), gaps = List<Direction>()
  for speaker in speakers { add_crowding(edit crowding, places, speaker) }
  for _ in 0..gaps_to_try {
    widest = crowding.find_min_by(nearness => nearness) else panic("the top half is in reach")
    gaps.push(places[widest])
    add_crowding(edit crowding, places, places[widest])
  }

  gaps
}

// A place's crowding is the cosine of the angle to whatever is nearest.
fn add_crowding(edit crowding: [F64], places: [Direction], occupied: Direction) {
  for at, place in places { crowding[at] = max(crowding[at], place.dot(occupied)) }
}

data Trial { direction: Direction, cost: F64 }

fn best_of(gaps: [Direction], speakers: [Direction], order: Order, lowest: Lowest) -> Direction {
  sounds = TestSounds(order, :above(lowest))
  others = sphere.search_order(speakers).map(at => speakers[at])
  trials = parallel.map(
    gaps,
    start => settle(fit.first_guess(others + [start], order, :above(lowest)), sounds, lowest),
  )
  (trials.min_by(trial => trial.cost) else panic("gaps were tried")).direction
}

// Optimizes the matrix together with the position of the last speaker.
fn settle(start: Mix, sounds: TestSounds, lowest: Lowest) -> Trial {
  (last, size) = (start.speakers.size - 1, start.matrix.size)
  first = Position.near(start.speakers[last], lowest)
  found = minimize.search(start.matrix + [first.turn, first.lift], max_steps, point => {
    position = Position { turn: point[size], lift: point[size + 1], lowest }
    speakers = start.speakers[..last] + [position.direction()]
    score = sounds.score(Mix { order: start.order, speakers, matrix: point[..size] })
    Slope { cost: score.cost, gradient: score.by_matrix + position.slopes(score.by_speaker[last]) }
  })

  position = Position { turn: found.point[size], lift: found.point[size + 1], lowest }
  Trial { direction: position.direction(), cost: found.cost }
}

// A direction as two numbers that a search can change freely. `turn` is the azimuth in radians. The
// elevation follows the sine of `lift`, between `lowest` and the zenith, so it's always in reach.
data Position { turn: F64, lift: F64, lowest: Lowest }

fn half_range(lowest: Lowest) -> F64 { F64(90 - lowest) / 2.0 }

// It stops just short of the ends of the range, where the sine is flat and a search would stick.
fn Position.near(toward: Direction, lowest: Lowest) -> Position {
  height = (sphere.elevation(toward) - F64(lowest)) / half_range(lowest) - 1.0
  Position { turn: sphere.azimuth(toward).to_radians(), lift: (0.99 * height).asin(), lowest }
}

fn Position.elevation(self) -> F64 { F64(@lowest) + half_range(@lowest) * (1.0 + @lift.sin()) }

fn Position.direction(self) -> Direction { sphere.direction(@turn.to_degrees(), @elevation()) }

// The derivatives by `turn` and `lift` of a cost that has this gradient by the direction.
fn Position.slopes(self, gradient: sphere.Vector) -> List<F64> {
  toward = @direction()
  leftward = vec3(-toward.y, toward.x, 0.0)
  upward = sphere.direction(@turn.to_degrees(), @elevation() + 90.0)
  [gradient.dot(leftward), gradient.dot(upward) * half_range(@lowest).to_radians() * @lift.cos()]
}
