// Which rotation is upright in each frame, and so how the title turns at the zenith.
//
// For a title that's level with the rim, upright reverses at the zenith, and has no meaning on it.
// `wanted_twists` deals with that in these steps, whose functions follow it in the same order.
//
// 1. `rotation_at` gives each frame its upright, and leaves a gap where it's on the zenith.
// 2. `split_gaps` puts the turn in the middle of any gap in which the title holds.
// 3. `fill_gaps` fills the other gaps, and adds no turn in doing so.
// 4. `unwrap` takes each turn the shorter way. That's all, unless a level title turns too fast.
// 5. `alternate` sends each crossing of the zenith the opposite way from the one before.
// 6. `end_near` takes out any whole turn that's left over on a path that retraces itself.
//
// The turns are still sudden after that, and it's `turning.follow` that spreads them out.
import ./curve { Curve }
import ./flight { Flight }
import ./gauge { Span, spans_of }
import ./pacing
import ./pose { Pose, in_units }
import ./sphere { Place, Vector, angle_between, carry, heading, zenith }
import ./timetable { Hold }
import ./turning { half_turn, is_gradual }

pub table Upright | label: Str {
  audience        | "For an audience facing front"
  rim             | "Level with the dome's rim"
}

// Where an audience that faces the front is looking when it looks straight ahead.
const straight_ahead = sphere.direction(0.0, 20.0)

// A path that comes within this many degrees of the zenith goes through it, since the export's
// angles can't tell the two apart. A frame is held to `sphere.is_at_zenith`, which allows only for
// rounding error. Any further out it has an azimuth to export and an upright to keep.
const hairs_breadth = 0.001

// A path that misses by a hair's breadth spreads its half turn along its length. At ten times that
// distance on each side, all but 12° of the turn lies between, so `alternate` is sure to see it.
const clear_of_zenith = 10.0 * hairs_breadth

// At a sharper corner, both legs keep to its inside, and so that's plainly the short way round.
const most_bend_in_crossing = 40.0

spec fn differ_by_whole_turns(rotations: [Int], others: [Int]) -> Bool {
  rotations.size == others.size
    and every i in 0..others.size { (rotations[i] - others[i]) % 360_000 == 0 }
}

// The twists that would keep a title upright, with no needless whole turn as it crosses the zenith.
// A twist is a rotation less the drift so far.
pub fn wanted_twists(
  flight: Flight,
  curve: Curve,
  holds: [Hold],
  directions: [Vector],
  drifts: [Int],
) -> List<Int> {
  require drifts.size == directions.size

  // They're upright wherever the smallest rolls are, and are just those if the limit allows them.
  spec smallest = flight.upright.twists_along(directions, drifts, holds)
  claim differ_by_whole_turns(result, smallest)
  claim if is_gradual(smallest, flight.turn_rate * 1000 / flight.frame_rate) { result == smallest }

  twists = flight.upright.twists_along(directions, drifts, holds)
  step = flight.roll_limit()
  is_gentle = every i in 1..twists.size { (twists[i] - twists[i - 1]).abs() <= step }
  if is_gentle or flight.upright == :audience { return twists }

  undone = alternate(twists, frames_round_crossings(flight, curve, holds))
  if not retraces_itself(flight.places) { return undone }

  // Where the path only just misses the zenith, the frames can cut across to the other side of it,
  // and do so on the way out but not on the way back.
  end_near(undone, undone[0] - drifts[drifts.size - 1])
}

// Steps 1 to 4: the twists that would keep a title upright, each reached from the last by the
// smallest roll.
fn Upright.twists_along(self, directions: [Vector], drifts: [Int], holds: [Hold]) -> List<Int> {
  require drifts.size == directions.size
  claim result.size == directions.size
  claim is_gradual(result, 180_000)
  claim every i, direction in directions {
    if @rotation_at(direction) is some(rotation) {
      (result[i] + drifts[i] - rotation) % 360_000 == 0
    }
  }

  known = directions.map(direction => @rotation_at(direction))
  rotations = fill_gaps(split_gaps(known, holds.map(hold => hold.arrival)))
  unwrap(List.filled_by(rotations.size, i => rotations[i] - drifts[i]))
}

// The rotation that would make a title upright, if it could turn as fast as it liked. It's none at
// the zenith for a title that's level with the rim, since every rotation is level there.
pub fn Upright.rotation_at(self, direction: Vector) -> Int? {
  if self == :rim and sphere.is_at_zenith(direction) { return none }
  up = match self {
    // An eye carries its sense of up along as it turns. The one direction for which that fails is
    // straight behind, which is below the rim.
    :audience => carry(heading(straight_ahead, zenith), straight_ahead, direction)
    // This reverses at the zenith, so it relies on being softened.
    :rim => heading(direction, zenith)
  }

  unturned = Pose { direction, rotation: 0 }
  some(in_units(up.dot(unturned.right()).atan2(up.dot(unturned.up()))))
}

// Fills each gap that lies between two angles and has one of `arrivals` in it. Its first half takes
// the angle before and its second the angle after, so that the turn is centered on it.
fn split_gaps(angles: [Int?], arrivals: [Size]) -> List<Int?> {
  claim result.size == angles.size
  claim every i in 0..angles.size { angles[i] is none or angles[i] == result[i] }

  var split: List<Int?> = angles
  for gap in spans_of(angles.map(angle => angle is none)) {
    (first, last) = (gap.first, gap.last)
    if first == 0 or last == angles.size - 1 { continue }
    if not arrivals.any(frame => first <= frame <= last) { continue }
    for i in first..last + 1 {
      split[i] = if 2 * i < first + last { angles[first - 1] } else { angles[last + 1] }
    }
  }

  split
}

// Gives an angle to each frame that has none of its own, without adding any turn. Between two
// angles, it takes the nearest to 0 on the short way. At either end, it takes the one beside it.
fn fill_gaps(angles: [Int?]) -> List<Int> {
  claim result.size == angles.size
  claim every i in 0..angles.size { angles[i] is none or angles[i] == result[i] }

  (before, after) = (repeat_into_gaps(angles), repeat_into_gaps(angles.reversed()).reversed())
  List.filled_by(angles.size, i => {
    (low, high) = (min(before[i], after[i]), max(before[i], after[i]))
    if high - low <= half_turn { 0.clamp(low, high) } else { before[i] }
  })
}

// Each gap keeps the angle before it. One at the start takes the first angle, or 0 if there's none.
fn repeat_into_gaps(angles: [Int?]) -> List<Int> {
  claim result.size == angles.size
  claim every i in 0..angles.size { angles[i] is none or angles[i] == result[i] }

  var filled = List<Int>(), last = angles.filter_map(angle => angle).first() else 0
  for angle in angles {
    last = angle else last
    filled.push(last)
  }

  filled
}

// Adds whole turns to each angle, so that it's reached from the one before by the short way.
fn unwrap(angles: [Int]) -> List<Int> {
  claim result.size == angles.size
  claim is_gradual(result, 180_000)
  claim every i in 0..angles.size { (result[i] - angles[i]) % 360_000 == 0 }

  var unwrapped = List<Int>()
  for angle in angles {
    last = unwrapped.last() else angle
    turns = (last - angle + half_turn).floor_div(2 * half_turn)
    unwrapped.push(angle + turns * 2 * half_turn)
  }

  unwrapped
}

// Each of `half_turns` has the frames round one that could go either way. This leaves the first as
// it is, and sends each of the others the opposite way from the one before.
fn alternate(rotations: [Int], half_turns: [Span]) -> List<Int> {
  claim differ_by_whole_turns(result, rotations)
  claim if half_turns.size <= 1 { result == rotations }

  var turned: List<Int> = rotations, last_way = 0
  for frames in half_turns {
    turn = turned[frames.last] - turned[frames.first]

    // A title can be over the zenith and back between two frames.
    if turn.abs() < half_turn / 2 { continue }
    way = if turn > 0 { 1 } else { -1 }
    if way == last_way { turned = less_one_turn(turned, frames, way) }
    last_way = if way == last_way { -way } else { way }
  }

  turned
}

// For each crossing, the last frame that's clear of the zenith before it, and the first after.
fn frames_round_crossings(flight: Flight, curve: Curve, holds: [Hold]) -> List<Span> {
  distances =
    List.filled_by(flight.frame_count(), frame => pacing.distance_in(flight, frame, curve, holds))
  distances_to_crossings(curve).map(crossing => Span {
    first: distances.find_last_where(it => it < crossing - clear_of_zenith) else 0,
    last: distances.find_where(it => it > crossing + clear_of_zenith) else (distances.size - 1),
  })
}

// How far along a curve it crosses the zenith, each time that it does. That's where it goes through
// the zenith and carries on, from a place on one side to a place on the other.
fn distances_to_crossings(curve: Curve) -> List<F64> {
  samples = curve.samples
  var found = List<F64>()
  off_zenith = List
    .filled_by(samples.size, i => i)
    .filter(i => angle_between(samples[i].point, zenith) > hairs_breadth)
  for i in 1..off_zenith.size {
    (before, after) = (off_zenith[i - 1], off_zenith[i])
    distance = samples[before].distance + angle_between(samples[before].point, zenith)
    if distance > samples[after].distance { continue }
    if angle_between(curve.at_distance(distance), zenith) > hairs_breadth { continue }

    // A sample that's at a place belongs to the leg that ends there.
    (from, to) = (curve.point_of(samples[before + 1].leg), curve.point_of(samples[after].leg + 1))
    bend = angle_between(-heading(zenith, from), heading(zenith, to))
    if bend <= most_bend_in_crossing { found.push(distance) }
  }

  found
}

// Whether a path goes out and comes back through the same places.
fn retraces_itself(places: [Place]) -> Bool {
  points = places.map(place => place.direction())
  every i, point in points {
    angle_between(point, points[points.size - 1 - i]) < hairs_breadth
  }
}

// Takes out whole turns until the last rotation is as near as it can be to `goal`.
fn end_near(rotations: [Int], goal: Int) -> List<Int> {
  require rotations.size >= 2
  claim differ_by_whole_turns(result, rotations)
  claim (result[result.size - 1] - goal).abs() <= 180_000

  last = rotations.size - 1
  var turned: List<Int> = rotations
  while (turned[last] - goal).abs() > half_turn {
    turned =
      less_one_turn(turned, Span { first: 0, last }, if turned[last] > goal { 1 } else { -1 })
  }

  turned
}

// The sharpest turn `way` among some frames goes the other way round. Clockwise is 1.
fn less_one_turn(rotations: [Int], frames: Span, way: Int) -> List<Int> {
  claim differ_by_whole_turns(result, rotations)

  sharpest = List
      .filled_by(frames.last - frames.first, i => frames.first + 1 + i)
      .max_by(i => way * (rotations[i] - rotations[i - 1]))
    else panic("a turn takes two frames")
  List.filled_by(
    rotations.size,
    i => rotations[i] - if i < sharpest { 0 } else { way * 2 * half_turn },
  )
}
