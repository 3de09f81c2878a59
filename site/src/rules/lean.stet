// How far the title leans from upright, and the rule for when the page says so.
import ./pose { Pose }
import ./turning { half_turn, units_per_degree }
import ./upright { Upright }

const most_unnoticed = 15 * units_per_degree

// The greatest lean, to the nearest degree, and a frame that has it.
pub data Notice { degrees: Int, frame: Size }

pub fn notice(poses: [Pose], upright: Upright) -> Notice? {
  claim (result is none) == (every pose in poses { of(pose, upright) <= 15_000 })
  claim if result is some(given) {
    given.frame < poses.size
      and (of(poses[given.frame], upright) - given.degrees * 1000).abs() <= 500
      and every pose in poses { of(pose, upright) <= of(poses[given.frame], upright) }
  }

  leans = poses.map(pose => of(pose, upright))
  greatest = try leans.max()
  if greatest <= most_unnoticed { return none }
  Notice {
    degrees: (greatest + units_per_degree / 2) / units_per_degree,
    frame: leans.find(greatest) else panic("the greatest is one of them"),
  }
}

// The angle between a title's top and upright, in thousandths of a degree. A level title that's
// exactly at the zenith has none.
fn of(pose: Pose, upright: Upright) -> Int {
  claim 0 <= result <= 180_000

  // Turning back by that much, one way or the other, makes the title upright.
  claim if upright.rotation_at(pose.direction) is some(rotation) {
    (pose.rotation - result - rotation) % 360_000 == 0
      or (pose.rotation + result - rotation) % 360_000 == 0
  } else {
    result == 0
  }

  wanted = upright.rotation_at(pose.direction) else return 0
  ((pose.rotation - wanted + half_turn).floor_mod(2 * half_turn) - half_turn).abs()
}
