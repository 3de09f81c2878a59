// Geometry on the dome, which is the upper half of a sphere whose radius is 1.
//
// The axes are the dome's own, however it's tilted: x is to the audience's right, y is to the
// front, and z goes through the top of the dome. Every angle is in degrees.
import json { Json }
import vectors { vec3 }
import extra/space
import ./timetable { Stop, Time }

pub type Vector = vectors.Vec3<F64>

pub const center: Vector = vec3(0.0, 0.0, 0.0)
pub const zenith: Vector = vec3(0.0, 0.0, 1.0)
pub const front: Vector = vec3(0.0, 1.0, 0.0)
pub const right: Vector = vec3(1.0, 0.0, 0.0)

// A vector that's shorter than this is rounding error, and points nowhere in particular.
const negligible = 1e-9

pub type Azimuth = F64 where -180.0 <= it <= 180.0
pub type Elevation = F64 where 0.0 <= it <= 90.0

// A place on the dome. Azimuth goes from the front to the right, and elevation up from the rim. In
// a path, it may be a stop.
pub data Place { azimuth: Azimuth, elevation: Elevation, stop: Stop? = none }
pub Place is Json

pub fn Place.new(azimuth: Azimuth, elevation: Elevation) -> Place { Place { azimuth, elevation } }

pub fn Place.is_stop(self) -> Bool { @stop is not none }

pub fn Place.cue(self) -> Time? { @stop?.cue }

// The nearest place to a direction, with this one's hold and cue.
pub fn Place.moved_to(self, toward: Vector) -> Place {
  Place { ..Place.nearest(toward), stop: @stop }
}

// Rounding would leave a trace of the azimuth at the zenith, where it should make no difference.
pub fn Place.direction(self) -> Vector {
  direction(if @elevation == 90.0 { 0.0 } else { @azimuth }, @elevation)
}

// The nearest place to a direction, to a tenth of a degree. One below the rim gives the rim.
pub fn Place.nearest(toward: Vector) -> Place {
  Place(tenths(azimuth_of(toward)), tenths(elevation_of(toward).clamp(0.0, 90.0)))
}

// Adding zero turns a negative zero, which would be shown as "-0", into a plain one.
pub fn tenths(angle: F64) -> F64 { angle.round_to(1) + 0.0 }

pub fn direction(azimuth: F64, elevation: F64) -> Vector {
  (around, up) = (azimuth.to_radians(), elevation.to_radians())
  vec3(around.sin() * up.cos(), around.cos() * up.cos(), up.sin())
}

// Whether a direction is so exactly overhead that it has no azimuth. A path that goes through the
// zenith is judged more loosely, by `hairs_breadth` in upright.stet.
pub fn is_at_zenith(toward: Vector) -> Bool { toward.xy().length() < negligible }

// At the zenith every azimuth is as good as another, so this gives 0 there.
pub fn azimuth_of(toward: Vector) -> F64 {
  if is_at_zenith(toward) { return 0.0 }
  toward.x.atan2(toward.y).to_degrees()
}

pub fn elevation_of(toward: Vector) -> F64 { toward.z.atan2(toward.xy().length()).to_degrees() }

pub fn angle_between(a: Vector, b: Vector) -> F64 { space.angle_between(a, b).to_degrees() }

// The way to set out from one point to reach another by the shortest arc, or zero if they're the
// same. Opposite points on the rim have many shortest arcs, and this picks the one over the top.
pub fn heading(from: Vector, to: Vector) -> Vector {
  sideways = to - from * from.dot(to)
  if sideways.length() >= negligible { return sideways.normalize_or_zero() }
  if from.dot(to) < 0.0 { zenith } else { vec3(0.0, 0.0, 0.0) }
}

// Where a great circle leads. `along` is a unit vector at right angles to `from`.
pub fn travel(from: Vector, along: Vector, angle: F64) -> Vector {
  (from * angle.to_radians().cos() + along * angle.to_radians().sin()).normalize_or_zero()
}

// The point that's a share of the way along the shortest arc between two others.
pub fn slerp(from: Vector, to: Vector, share: F64) -> Vector {
  travel(from, heading(from, to), angle_between(from, to) * share)
}

// Turns a vector by the shortest rotation that takes `from` to `to`, which adds no twist.
pub fn carry(vector: Vector, from: Vector, to: Vector) -> Vector {
  rotation = space.Quat.rotation_between(from, to) else panic("a direction is never zero")
  rotation.rotate(vector)
}

// Lifts a point that has dipped below the rim back on to it.
pub fn onto_dome(point: Vector) -> Vector {
  if point.z >= 0.0 { return point }
  vec3(point.x, point.y, 0.0).normalize() else front
}

// Where a line of sight from inside the sphere meets it. `sight` is a unit vector.
pub fn seen_from(eye: Vector, sight: Vector) -> Vector {
  along = eye.dot(sight)
  eye + sight * ((along * along + 1.0 - eye.length_squared()).sqrt() - along)
}
