// Finds where a function of direction is highest. Samples alone fall short of that, as an error
// often peaks at the edge of what's in reach, at a pole, or on a ridge that's narrower than a grid.
import parallel
import vectors { vec3 }
import ./fit { Lowest }
import ./minimize { Slope }
import ./sphere { Direction }

// The highest sample needn't be on the highest hill, so several are climbed, some degrees apart.
const climbs = 12
const least_separation = 8.0
const max_steps = 40

// A search moves a point that's this far from the listener, so that a step of 1 is about a degree.
const radius = 57.0
const nudge = 1e-5

pub data Sample { direction: Direction, height: F64 }

// Returns a direction in reach that's at least as high as the highest of `samples`.
pub fn highest(samples: [Sample], lowest: Lowest, height: pure fn(Direction) -> F64) -> Direction {
  require not samples.is_empty()

  tops = parallel.map(starts(samples), start => climb(start, lowest, height))
  (tops.max_by(top => top.height) else panic("there's a sample")).direction
}

fn starts(samples: [Sample]) -> List<Direction> {
  near = least_separation.to_radians().cos()
  var chosen = List<Direction>()
  for sample in samples.sorted_by(sample => -sample.height) {
    if chosen.any(start => start.dot(sample.direction) > near) { continue }
    chosen.push(sample.direction)
    if chosen.size == climbs { break }
  }

  chosen
}

fn climb(start: Direction, lowest: Lowest, height: pure fn(Direction) -> F64) -> Sample {
  far = start * radius
  found = minimize.search([far.x, far.y, far.z], max_steps, point => {
    here = height(in_reach(point, lowest))
    gradient = List.filled_by(3, axis => {
      var moved = [point[0], point[1], point[2]]
      moved[axis] += nudge
      (here - height(in_reach(moved, lowest))) / nudge
    })

    Slope { cost: -here, gradient }
  })

  Sample { direction: in_reach(found.point, lowest), height: -found.cost }
}

// The direction of a point, raised to the lowest elevation if it's below that.
fn in_reach(point: [F64], lowest: Lowest) -> Direction {
  position = vec3(point[0], point[1], point[2])
  sphere.direction(sphere.azimuth(position), max(sphere.elevation(position), F64(lowest)))
}
