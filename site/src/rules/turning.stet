// The rule that the title never flips: it turns by a limited step in each frame.
//
// Rotations are whole thousandths of a degree here, so the rule is exact and is proved. They're
// never wrapped, so a title that turns past 180° goes on to 181°. The flight takes its drift out of
// them first, so that each step is a roll on the dome.
import ./gauge { Span, spans_of }

part proofs/turning

pub const units_per_degree = 1000

pub const half_turn = 180 * units_per_degree

pub spec fn is_gradual(rotations: [Int], step: Int) -> Bool {
  every i in 1..rotations.size { -step <= rotations[i] - rotations[i - 1] <= step }
}

// Whether every rotation could be reached from `rotation` in frame `at`, at `pace` in each frame.
pub spec fn is_within_reach(rotations: [Int], at: Int, rotation: Int, pace: Int) -> Bool {
  every i in 0..rotations.size { (rotations[i] - rotation).abs() <= pace * (i - at).abs() }
}

// How many frames there are on both sides of a frame, up to `reach`.
pub spec fn margin(count: Int, frame: Int, reach: Int) -> Int {
  min(reach, min(frame, count - 1 - frame))
}

// Wherever what's wanted calls for no more than some pace that's within the limit, the rotation is
// off by no more than that pace covers in `reach` frames, and by nothing in the first or the last.
pub spec fn keeps_up(rotations: [Int], wanted: [Int], step: Int, reach: Int) -> Bool {
  rotations.size == wanted.size and every at in 0..wanted.size {
    every pace in 0..=step {
      if is_within_reach(wanted, at, wanted[at], pace) {
        (rotations[at] - wanted[at]).abs() <= pace * margin(wanted.size, at, reach)
      }
    }
  }
}

// The rotations that a title takes, to follow the wanted ones with no flip and no jolt.
pub fn follow(wanted: [Int], step: Size, reach: Size) -> List<Int> {
  claim is_gradual(result, step)
  claim keeps_up(result, wanted, step, reach)

  softened = soften(wanted, step)
  prove every at in 0..wanted.size {
    every pace in 0..=step {
      if is_within_reach(softened, at, wanted[at], pace) {
        (average(softened, at, reach) - wanted[at]).abs() <= pace * margin(wanted.size, at, reach)
      }
    }
  } by {
    average_stays_near(softened, at, wanted[at], pace, reach)
  }

  ease(softened, step, reach)
}

// Fills each gap that lies between two angles and has one of `arrivals` in it. Its first half takes
// the angle before and its second the angle after, so that the turn is centered on it.
pub fn split_gaps(angles: [Int?], arrivals: [Size]) -> List<Int?> {
  claim result.size == angles.size
  claim every i in 0..angles.size { angles[i] is none or angles[i] == result[i] }

  var split: List<Int?> = angles
  for gap in spans_of(angles.map(angle => angle is none)) {
    (first, last) = (gap.first, gap.last)
    if first == 0 or last == angles.size - 1 { continue }
    if not arrivals.any(frame => first <= frame <= last) { continue }
    for i in first..last + 1 {
      split[i] = if 2 * i < first + last { angles[first - 1] } else { angles[last + 1] }
    }
  }

  split
}

// Gives an angle to each frame that has none of its own, without adding any turn. Between two
// angles, it takes the nearest to 0 on the short way. At either end, it takes the one beside it.
pub fn fill_gaps(angles: [Int?]) -> List<Int> {
  claim result.size == angles.size
  claim every i in 0..angles.size { angles[i] is none or angles[i] == result[i] }

  (before, after) = (hold(angles), hold(angles.reversed()).reversed())
  List.filled_by(angles.size, i => {
    (low, high) = (min(before[i], after[i]), max(before[i], after[i]))
    if high - low <= half_turn { 0.clamp(low, high) } else { before[i] }
  })
}

// Each gap keeps the angle before it. One at the start takes the first angle, or 0 if there's none.
fn hold(angles: [Int?]) -> List<Int> {
  claim result.size == angles.size
  claim every i in 0..angles.size { angles[i] is none or angles[i] == result[i] }

  var held = List<Int>(), last = angles.filter_map(angle => angle).first() else 0
  for angle in angles {
    last = angle else last
    held.push(last)
  }

  held
}

// Adds whole turns to each angle, so that it's reached from the one before by the short way.
pub fn unwrap(angles: [Int]) -> List<Int> {
  claim result.size == angles.size
  claim is_gradual(result, 180_000)
  claim every i in 0..angles.size { (result[i] - angles[i]) % 360_000 == 0 }

  var unwrapped = List<Int>()
  for angle in angles {
    last = unwrapped.last() else angle
    turns = (last - angle + half_turn).floor_div(2 * half_turn)
    unwrapped.push(angle + turns * 2 * half_turn)
  }

  unwrapped
}

pub spec fn differ_by_whole_turns(rotations: [Int], others: [Int]) -> Bool {
  rotations.size == others.size
    and every i in 0..others.size { (rotations[i] - others[i]) % 360_000 == 0 }
}

// Each of `crossings` has the frames round a half turn that could go either way. This leaves the
// first as it is, and sends each of the others the opposite way from the one before.
pub fn alternate(rotations: [Int], crossings: [Span]) -> List<Int> {
  claim differ_by_whole_turns(result, rotations)
  claim if crossings.size <= 1 { result == rotations }

  var turned: List<Int> = rotations, last_way = 0
  for crossing in crossings {
    turn = turned[crossing.last] - turned[crossing.first]

    // A title can be over the zenith and back between two frames.
    if turn.abs() < half_turn / 2 { continue }
    way = if turn > 0 { 1 } else { -1 }
    if way == last_way { turned = less_one_turn(turned, crossing, way) }
    last_way = if way == last_way { -way } else { way }
  }

  turned
}

// Takes out whole turns until the last rotation is as near as it can be to `goal`.
pub fn end_near(rotations: [Int], goal: Int) -> List<Int> {
  require rotations.size >= 2
  claim differ_by_whole_turns(result, rotations)
  claim (result[result.size - 1] - goal).abs() <= 180_000

  last = rotations.size - 1
  var turned: List<Int> = rotations
  while (turned[last] - goal).abs() > half_turn {
    turned =
      less_one_turn(turned, Span { first: 0, last }, if turned[last] > goal { 1 } else { -1 })
  }

  turned
}

// The sharpest turn `way` among some frames goes the other way round. Clockwise is 1.
fn less_one_turn(rotations: [Int], frames: Span, way: Int) -> List<Int> {
  claim differ_by_whole_turns(result, rotations)

  sharpest = List
      .filled_by(frames.last - frames.first, i => frames.first + 1 + i)
      .max_by(i => way * (rotations[i] - rotations[i - 1]))
    else panic("a turn takes two frames")
  List.filled_by(
    rotations.size,
    i => rotations[i] - if i < sharpest { 0 } else { way * 2 * half_turn },
  )
}

// Spreads out each turn that's faster than `step` in a frame, and leaves gentle ones as they are.
//
// Chasing the wanted rotations would make every turn late, and chasing them from the end would make
// it early. Halfway between the two, a turn is centered on the moment that called for it.
pub fn soften(wanted: [Int], step: Size) -> List<Int> {
  claim result.size == wanted.size
  claim is_gradual(result, step)
  claim if is_gradual(wanted, step) {
    every i in 0..wanted.size { result[i] == wanted[i] }
  }

  // A frame that's clear of any faster turn is left as it is, and nothing near it gets further
  // away.
  claim every at in 0..wanted.size {
    every pace in 0..=step {
      if is_within_reach(wanted, at, wanted[at], pace) {
        is_within_reach(result, at, wanted[at], pace)
      }
    }
  }

  // Only one of the two is turning at a time, so each goes at twice the pace.
  late = chase(wanted, 2 * step)
  backward = chase(wanted.reversed(), 2 * step)
  early = backward.reversed()
  halfway = List.filled_by(wanted.size, i => (late[i] + early[i]).floor_div(2))
  softened = chase(halfway, step)
  prove every at in 0..wanted.size {
    every pace in 0..=step {
      if is_within_reach(wanted, at, wanted[at], pace) {
        is_within_reach(softened, at, wanted[at], pace)
      }
    }
  } by {
    chasing_stays_near(late, wanted, 2 * step, at, wanted[at], pace, wanted.size)
    chasing_back_stays_near(backward, wanted, 2 * step, at, pace)
    chasing_stays_near(softened, halfway, step, at, wanted[at], pace, wanted.size)
  }

  softened
}

// Rounds off the start and end of each turn, by averaging over `reach` frames on either side.
pub fn ease(rotations: [Int], step: Size, reach: Size) -> List<Int> {
  claim result.size == rotations.size
  claim is_gradual(result, step)
  claim if is_gradual(rotations, step) {
    every i in 0..rotations.size { result[i] == average(rotations, i, reach) }
  }

  prove every i in 1..rotations.size {
    if is_gradual(rotations, step) {
      (average(rotations, i, reach) - average(rotations, i - 1, reach)).abs() <= step
    }
  } by {
    averages_are_gradual(rotations, i, step, reach)
  }

  chase(List.filled_by(rotations.size, i => average_around(rotations, i, reach)), step)
}

pub spec fn average(rotations: [Int], frame: Int, reach: Int) -> Int {
  require 0 <= frame < rotations.size and reach >= 0

  side = margin(rotations.size, frame, reach)
  rotations[frame - side..frame + side + 1].sum().floor_div(2 * side + 1)
}

// The window narrows near the ends, so that a steady turn comes through unchanged.
fn average_around(rotations: [Int], frame: Size, reach: Size) -> Int {
  claim result == average(rotations, frame, reach)

  side = min(reach, min(frame, rotations.size - 1 - frame))
  rotations[frame - side..frame + side + 1].sum().floor_div(2 * side + 1)
}

fn chase(wanted: [Int], step: Size) -> List<Int> {
  claim result.size == wanted.size
  claim is_gradual(result, step)
  claim if is_gradual(wanted, step) {
    every i in 0..wanted.size { result[i] == wanted[i] }
  }

  claim chases(result, wanted, step)

  var rotations = List<Int>()
  for target in wanted {
    last = rotations.last() else target
    rotations.push(target.clamp(last - step, last + step))
  }

  rotations
}
