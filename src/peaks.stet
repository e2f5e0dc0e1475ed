// Finds where a function of direction is highest. Samples alone fall short of that, as an error
// often peaks at the edge of what's in reach, at a pole, or on a ridge that's narrower than a grid.
import parallel
import vectors { vec3 }
import ./minimize { Slope }
import ./scopes { Lowest }
import ./sphere { Direction }

// The highest sample needn't be on the highest hill, so several are climbed, some degrees apart.
const climbs = 12
const least_separation = 8.0
const max_steps = 40

// A search moves a point that's this far from the listener, so that a step of 1 is about a degree.
const radius = 57.0
const nudge = 1e-5

// What becomes of a step that ends below the lowest elevation. Sliding finds a peak on the edge,
// but there's no slope down there to lead back to one that's just above it. So each climb is made
// twice.
type Edge = slide | bounce

pub data Sample { direction: Direction, height: F64 }

// Returns a direction in reach that's at least as high as the highest of `samples`.
pub fn highest(samples: [Sample], lowest: Lowest, height: pure fn(Direction) -> F64) -> Direction {
  require not samples.is_empty()

  routes = Edge.all.flat_map(edge => starts(samples).map(start => (start, edge)))
  tops = parallel.map(routes, ((start, edge)) => climb(start, lowest, edge, height))
  (tops.max_by(top => top.height) else panic("there's a sample")).direction
}

// The same, for samples that are on the horizon, and without leaving it.
pub fn highest_on_horizon(samples: [Sample], height: pure fn(Direction) -> F64) -> Direction {
  require not samples.is_empty()

  sphere.on_horizon(highest(samples, 0, toward => height(sphere.on_horizon(toward))))
}

fn starts(samples: [Sample]) -> List<Direction> {
  near = least_separation.to_radians().cos()
  var chosen = List<Direction>()
  for sample in samples.sorted_by(sample => -sample.height) {
    if chosen.any(start => start.dot(sample.direction) > near) { continue }
    chosen.push(sample.direction)
    if chosen.size == climbs { break }
  }

  chosen
}

fn climb(
  start: Direction,
  lowest: Lowest,
  edge: Edge,
  height: pure fn(Direction) -> F64,
) -> Sample {
  far = start * radius
  found = minimize.search([far.x, far.y, far.z], max_steps, point => {
    here = height(in_reach(point, lowest, edge))
    gradient = List.filled_by(3, axis => {
      var moved = [point[0], point[1], point[2]]
      moved[axis] += nudge
      (here - height(in_reach(moved, lowest, edge))) / nudge
    })

    Slope { cost: -here, gradient }
  })

  Sample { direction: in_reach(found.point, lowest, edge), height: -found.cost }
}

// The direction of a point, brought up into reach if it's below the lowest elevation.
fn in_reach(point: [F64], lowest: Lowest, edge: Edge) -> Direction {
  position = vec3(point[0], point[1], point[2])
  elevation = sphere.elevation(position)
  raised = match edge {
    :slide => F64(lowest)
    :bounce => 2.0 * F64(lowest) - elevation
  }

  sphere.direction(sphere.azimuth(position), max(elevation, raised))
}
