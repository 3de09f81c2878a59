// The rule that the title never flips: it turns by a limited step in each frame.
//
// Rotations are whole thousandths of a degree here, so the rule is exact and is proved. They're
// never wrapped, so a title that turns past 180° goes on to 181°. The ones that are wanted come
// from upright.stet with their drift taken out, so that each step is a roll on the dome.

part proofs/turning

pub const units_per_degree = 1000

pub const half_turn = 180 * units_per_degree

pub spec fn is_gradual(rotations: [Int], step: Int) -> Bool {
  every i in 1..rotations.size { -step <= rotations[i] - rotations[i - 1] <= step }
}

// Whether every rotation could be reached from `rotation` in frame `at`, at `pace` in each frame.
pub spec fn is_within_reach(rotations: [Int], at: Int, rotation: Int, pace: Int) -> Bool {
  every i in 0..rotations.size { (rotations[i] - rotation).abs() <= pace * (i - at).abs() }
}

// How many frames there are on both sides of a frame, up to `reach`.
pub spec fn margin(count: Int, frame: Int, reach: Int) -> Int {
  min(reach, min(frame, count - 1 - frame))
}

// Wherever what's wanted calls for no more than some pace that's within the limit, the rotation is
// off by no more than that pace covers in `reach` frames, and by nothing in the first or the last.
pub spec fn keeps_up(rotations: [Int], wanted: [Int], step: Int, reach: Int) -> Bool {
  rotations.size == wanted.size and every at in 0..wanted.size {
    every pace in 0..=step {
      if is_within_reach(wanted, at, wanted[at], pace) {
        (rotations[at] - wanted[at]).abs() <= pace * margin(wanted.size, at, reach)
      }
    }
  }
}

// The rotations that a title takes, to follow the wanted ones with no flip and no jolt.
pub fn follow(wanted: [Int], step: Size, reach: Size) -> List<Int> {
  claim is_gradual(result, step)
  claim keeps_up(result, wanted, step, reach)

  softened = soften(wanted, step)
  prove every at in 0..wanted.size {
    every pace in 0..=step {
      if is_within_reach(softened, at, wanted[at], pace) {
        (average(softened, at, reach) - wanted[at]).abs() <= pace * margin(wanted.size, at, reach)
      }
    }
  } by {
    average_stays_near(softened, at, wanted[at], pace, reach)
  }

  ease(softened, step, reach)
}

// Spreads out each turn that's faster than `step` in a frame, and leaves gentle ones as they are.
//
// Chasing the wanted rotations would make every turn late, and chasing them from the end would make
// it early. Halfway between the two, a turn is centered on the moment that called for it.
pub fn soften(wanted: [Int], step: Size) -> List<Int> {
  claim result.size == wanted.size
  claim is_gradual(result, step)
  claim if is_gradual(wanted, step) {
    every i in 0..wanted.size { result[i] == wanted[i] }
  }

  // A frame that's clear of any faster turn is left as it is, and nothing near it gets further
  // away.
  claim every at in 0..wanted.size {
    every pace in 0..=step {
      if is_within_reach(wanted, at, wanted[at], pace) {
        is_within_reach(result, at, wanted[at], pace)
      }
    }
  }

  // Only one of the two is turning at a time, so each goes at twice the pace.
  late = chase(wanted, 2 * step)
  backward = chase(wanted.reversed(), 2 * step)
  early = backward.reversed()
  halfway = List.filled_by(wanted.size, i => (late[i] + early[i]).floor_div(2))
  softened = chase(halfway, step)
  prove every at in 0..wanted.size {
    every pace in 0..=step {
      if is_within_reach(wanted, at, wanted[at], pace) {
        is_within_reach(softened, at, wanted[at], pace)
      }
    }
  } by {
    chasing_stays_near(late, wanted, 2 * step, at, wanted[at], pace, wanted.size)
    chasing_back_stays_near(backward, wanted, 2 * step, at, pace)
    chasing_stays_near(softened, halfway, step, at, wanted[at], pace, wanted.size)
  }

  softened
}

// Rounds off the start and end of each turn, by averaging over `reach` frames on either side.
pub fn ease(rotations: [Int], step: Size, reach: Size) -> List<Int> {
  claim result.size == rotations.size
  claim is_gradual(result, step)
  claim if is_gradual(rotations, step) {
    every i in 0..rotations.size { result[i] == average(rotations, i, reach) }
  }

  prove every i in 1..rotations.size {
    if is_gradual(rotations, step) {
      (average(rotations, i, reach) - average(rotations, i - 1, reach)).abs() <= step
    }
  } by {
    averages_are_gradual(rotations, i, step, reach)
  }

  chase(List.filled_by(rotations.size, i => average_around(rotations, i, reach)), step)
}

pub spec fn average(rotations: [Int], frame: Int, reach: Int) -> Int {
  require 0 <= frame < rotations.size and reach >= 0

  side = margin(rotations.size, frame, reach)
  rotations[frame - side..frame + side + 1].sum().floor_div(2 * side + 1)
}

// The window narrows near the ends, so that a steady turn comes through unchanged.
fn average_around(rotations: [Int], frame: Size, reach: Size) -> Int {
  claim result == average(rotations, frame, reach)

  side = min(reach, min(frame, rotations.size - 1 - frame))
  rotations[frame - side..frame + side + 1].sum().floor_div(2 * side + 1)
}

fn chase(wanted: [Int], step: Size) -> List<Int> {
  claim result.size == wanted.size
  claim is_gradual(result, step)
  claim if is_gradual(wanted, step) {
    every i in 0..wanted.size { result[i] == wanted[i] }
  }

  claim chases(result, wanted, step)

  var rotations = List<Int>()
  for target in wanted {
    last = rotations.last() else target
    rotations.push(target.clamp(last - step, last + step))
  }

  rotations
}
