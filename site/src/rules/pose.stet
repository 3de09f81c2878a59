// How the title lies on the dome in one frame, and how far it rolls from one frame to the next.
import ./sphere { Vector, carry, front, zenith }
import ./turning { units_per_degree }

// `rotation` is clockwise, in thousandths of a degree. At 0, the title's top is toward the top of
// the fisheye frame. Unlike a roll from the horizon, that still means something at the zenith.
pub data Pose { direction: Vector, rotation: Int }

pub fn Pose.degrees(self) -> F64 { F64(@rotation) / F64(units_per_degree) }

// The way from the title's center to its top.
pub fn Pose.up(self) -> Vector {
  angle = @degrees().to_radians()
  carry(sphere.right * angle.sin() - front * angle.cos(), zenith, @direction)
}

// The way that the title is read, from inside the dome.
pub fn Pose.right(self) -> Vector { @direction.cross(@up()) }

// How far a title turns on the dome from one frame to the next, apart from being carried along.
pub spec fn roll(before: Pose, now: Pose) -> Int {
  now.rotation - before.rotation - drift(before.direction, now.direction)
}

// How much a title's rotation changes just by being carried along the shortest arc, with no twist.
// That's the area of the triangle which the arc makes with the zenith.
fn drift(from: Vector, to: Vector) -> Int {
  in_units(2.0 * from.cross(to).z.atan2(1.0 + from.z + to.z + from.dot(to)))
}

// The drift from the first direction to each one, by way of those between.
pub fn drifts_along(directions: [Vector]) -> List<Int> {
  claim result.size == directions.size
  claim every i in 0..result.size {
    result[i] == if i == 0 { 0 } else { result[i - 1] + drift(directions[i - 1], directions[i]) }
  }

  var drifts = List<Int>()
  for i, direction in directions {
    drifts.push(if i == 0 { 0 } else { drifts[i - 1] + drift(directions[i - 1], direction) })
  }

  drifts
}

pub fn in_units(radians: F64) -> Int {
  (radians.to_degrees() * F64(units_per_degree)).round().to_int() else panic("an angle is finite")
}
