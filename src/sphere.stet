// Directions as the listener hears them. x points to the front, y to the left and z up. Azimuth
// turns from the front to the left, and elevation rises from the horizon. Both are in degrees.
import vectors { vec3 }
import extra/space

pub type Vector = vectors.Vec3<F64>

// A Vector of length 1.
pub type Direction = Vector

pub fn direction(azimuth: F64, elevation: F64) -> Direction {
  around = space.direction_from_degrees(azimuth)
  up = space.direction_from_degrees(elevation)
  vec3(around.x * up.x, around.y * up.x, up.y)
}

pub fn azimuth(toward: Direction) -> F64 { toward.y.atan2(toward.x).to_degrees() }

pub fn elevation(toward: Direction) -> F64 { toward.z.atan2(toward.xy().length()).to_degrees() }

pub fn degrees_between(a: Direction, b: Direction) -> F64 { space.angle_between(a, b).to_degrees() }
