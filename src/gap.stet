// Finds the direction that's farthest from its nearest speaker. No search is needed, since it's at
// one of a few places that a speaker, one or two of its neighbors and the lowest elevation fix.
import parallel
import vectors { vec2 }
import ./scopes { Lowest, Scope }
import ./sorting { SortedSpeakers }
import ./sphere { Direction }

type Point = vectors.Vec2<F64>

// `crowding` is the cosine of the angle to the nearest speaker.
data Gap { direction: Direction, crowding: F64 }

pub fn widest(sorted: SortedSpeakers, scope: Scope) -> Direction {
  require not sorted.directions.is_empty()

  // Ties mustn't depend on the order of the rows. Adding zero turns -0 into 0, which sorts the same
  // but gives a speaker at a pole another azimuth.
  speakers = sorted.directions.map(speaker => speaker + sphere.Vector.zero())
  gaps = parallel.map(speakers, speaker => widest_beside(speaker, speakers, scope))
  (gaps.min_by(gap => gap.crowding) else panic("there's a speaker")).direction
}

fn widest_beside(speaker: Direction, speakers: [Direction], scope: Scope) -> Gap {
  gaps = candidates(speaker, neighbors(speaker, speakers), scope.elevations().0)
    .filter(direction => scope.has(direction))
    .map(direction => Gap {
      direction,
      crowding: speakers.map(other => other.dot(direction)).max() else panic("there's a speaker"),
    })

  gaps.min_by(gap => gap.crowding) else panic("the lowest elevation is in reach")
}

// Wherever the widest gap can be, if `speaker` is one of the nearest to it.
fn candidates(speaker: Direction, around: [Direction], lowest: Lowest) -> List<Direction> {
  var found: List<Direction> = [-speaker, sphere.direction(sphere.azimuth(-speaker), F64(lowest))]
  for at, neighbor in around {
    // These are as far from the neighbor as from the speaker. If the two face each other, they have
    // no middle, and all such directions are equally far.
    apart = neighbor - speaker
    if (speaker + neighbor).normalize() is some(middle) { found.push(-middle) }
    found.push(sphere.direction(sphere.azimuth(apart) + 90.0, 0.0))
    found.append(at_right_angles(apart, F64(lowest)))

    // These are as far from the next neighbor too.
    next = around[(at + 1) % around.size]
    if apart.cross(next - speaker).normalize() is some(center) { found.extend([center, -center]) }
  }

  found
}

// The directions at this elevation that are at right angles to `axis`, unless none or all are.
fn at_right_angles(axis: sphere.Vector, elevation: F64) -> List<Direction> {
  cosine = -axis.z / axis.xy().length() * elevation.to_radians().tan()
  if cosine.is_nan() or cosine.abs() > 1.0 { return [] }
  (middle, turn) = (sphere.azimuth(axis), cosine.acos().to_degrees())
  [sphere.direction(middle + turn, elevation), sphere.direction(middle - turn, elevation)]
}

// The speakers that share the rim of a gap with `speaker`, in turn around it. A stereographic
// projection from there makes each such rim a straight line with all the speakers on one side. So
// the neighbors are the corners of their convex hull. Two of them are listed twice.
fn neighbors(speaker: Direction, speakers: [Direction]) -> List<Direction> {
  across = speaker.unit_perpendicular() else panic("a direction has length 1")
  along = speaker.cross(across)
  projected = speakers
    .filter(other => not sphere.is_same(other, speaker))
    .map(other => {
      offset = other - speaker
      point = vec2(offset.dot(across), offset.dot(along)) / offset.length_squared()
      Projected { speaker: other, point }
    })
    .sorted_by(each => (each.point.x, each.point.y))
  (half_hull(projected) + half_hull(projected.reversed())).map(corner => corner.speaker)
}

data Projected { speaker: Direction, point: Point }

// The corners on one side of the convex hull, from the first of these points to the last.
fn half_hull(sorted: [Projected]) -> List<Projected> {
  var corners = List<Projected>()
  for next in sorted {
    while corners.last_items(2) is [a, b] and not turns_left(a.point, b.point, next.point) {
      _ = corners.pop()
    }

    corners.push(next)
  }

  corners
}

fn turns_left(a: Point, b: Point, c: Point) -> Bool { (b - a).cross(c - b) > 0.0 }
