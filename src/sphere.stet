// Directions as the listener hears them. x points to the front, y to the left and z up. Azimuth
// turns from the front to the left, and elevation rises from the horizon. Both are in degrees.
import vectors { vec3 }
import extra/space

pub type Vector = vectors.Vec3<F64>

// A Vector of length 1.
pub type Direction = Vector

pub fn direction(azimuth: F64, elevation: F64) -> Direction {
  around = space.direction_from_degrees(azimuth)
  up = space.direction_from_degrees(elevation)
  vec3(around.x * up.x, around.y * up.x, up.y)
}

pub fn azimuth(toward: Direction) -> F64 { toward.y.atan2(toward.x).to_degrees() }

pub fn elevation(toward: Direction) -> F64 { toward.z.atan2(toward.xy().length()).to_degrees() }

// The direction at elevation 0 that has the same azimuth.
pub fn on_horizon(toward: Direction) -> Direction { direction(azimuth(toward), 0.0) }

// A direction in whole degrees, as the report names it.
pub type Place { pub readonly azimuth: Int, pub readonly elevation: Int }
  // No direction has two names.
  claim -179 <= @azimuth <= 180 and -90 <= @elevation <= 90
  claim if @elevation.abs() == 90 { @azimuth == 0 }

pub fn Place.nearest(toward: Direction) -> Place {
  around = azimuth(toward).round().to_int(-180, 180) else panic("it's an azimuth")
  up = elevation(toward).round().to_int(-90, 90) else panic("it's an elevation")
  if up.abs() == 90 { return Place { azimuth: 0, elevation: up } }
  Place { azimuth: if around == -180 { 180 } else { around }, elevation: up }
}

// Its mirror image above the horizon, if it's below.
pub fn Place.mirrored_up(self) -> Place { Place { ..self, elevation: @elevation.abs() } }

// `around` may be any number of turns away from the place's own azimuth.
pub fn Place.on_horizon(around: Int) -> Place {
  Place { azimuth: (around + 179).floor_mod(360) - 179, elevation: 0 }
}

pub fn Place.direction(self) -> Direction { direction(F64(@azimuth), F64(@elevation)) }

pub fn in_whole_degrees(toward: Direction) -> Direction { Place.nearest(toward).direction() }

pub fn degrees_between(a: Direction, b: Direction) -> F64 { space.angle_between(a, b).to_degrees() }

// Whether they differ only by rounding, as the directions of (3, 2, 0) and (9, 6, 0) do.
pub fn is_same(a: Direction, b: Direction) -> Bool { (a - b).length() <= 1e-9 }

// The same directions, but those that differ only by rounding are made equal. The rest are
// untouched.
pub fn merged(directions: [Direction]) -> List<Direction> {
  var found = copy directions
  for later, toward in directions {
    for earlier in 0..later {
      (kept, dropped) = (found[earlier], found[later])
      if kept == dropped or not is_same(directions[earlier], toward) { continue }
      for edit other in found {
        if other == dropped { other = kept }
      }
    }
  }

  found
}

// A point of a grid, and the share of the sphere's area that it stands for.
pub data Patch { direction: Direction, area: F64 }

// About `count` points, spread evenly in rings. The grid is its own mirror image from left to
// right, from front to back and from top to bottom, so it favors no side of a symmetrical room.
pub fn grid(count: Int) -> List<Patch> {
  require count >= 1

  ring_count = (count * 3 / 4).isqrt() + 1
  height = 180.0 / F64(ring_count)
  var patches = List<Patch>()
  for ring in 0..ring_count {
    up = height * (F64(ring) - F64(ring_count - 1) / 2.0)
    area = (direction(0.0, up + height / 2.0).z - direction(0.0, up - height / 2.0).z) / 2.0
    size = 2 * ((area * F64(count) / 2.0).ceil().to_int() else panic("an area is at most 1"))
    for at in 0..size {
      around = 360.0 * (F64(at) + 0.5) / F64(size) - 180.0
      patches.push(Patch { direction: direction(around, up), area: area / F64(size) })
    }
  }

  patches
}

// `count` points of equal area from the elevation `lowest` up, each a golden angle on from the
// last. No two are at one height. A grid's rings would lie along the borders between a symmetrical
// room's good and poor directions, and each would count for one side as a whole.
pub fn spiral(count: Int, lowest: Int) -> List<Patch> {
  require count >= 1, -90 <= lowest < 90

  golden_angle = 180.0 * (3.0 - F64(5).sqrt())
  step = (1.0 - direction(0.0, F64(lowest)).z) / F64(count)
  List.filled_by(count, at => {
    up = (1.0 - step * (F64(at) + 0.5)).asin().to_degrees()
    Patch { direction: direction(golden_angle * F64(at), up), area: step / 2.0 }
  })
}

// `count` points, spread evenly around the horizon. Their areas are shares of it. They're half a
// step off the front, so that none lies on a border between good and poor in a symmetrical room.
pub fn horizon(count: Int) -> List<Patch> {
  require count >= 1

  List.filled_by(count, at => Patch {
    direction: direction(360.0 * (F64(at) + 0.5) / F64(count), 0.0),
    area: 1.0 / F64(count),
  })
}
