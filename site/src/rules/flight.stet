// How the title moves: the designer's choices, and the pose that they give it in each frame.
import json { Json }
import ./curve { Curve, hairs_breadth }
import ./gauge { Span }
import ./pacing { Pacing }
import ./pose { Pose, drifts_along, in_units, roll }
import ./sphere { Place, Vector, carry, zenith }
import ./timetable { Hold }
import ./turning { differ_by_whole_turns, is_gradual, keeps_up, units_per_degree }

pub const max_places = 24
pub const max_seconds = 60

pub type Places = List<Place> where 2 <= it.size <= max_places, "must have 2 to 24 points"
pub type Seconds = Int where 2 <= it <= max_seconds
pub type FrameRate = Int where it == 24 or it == 30 or it == 60

// The fastest that a title may roll on the dome, in degrees a second.
pub type TurnRate = Int where 10 <= it <= 90

pub table Upright | label: Str {
  audience        | "For an audience facing front"
  rim             | "Level with the dome's rim"
}

pub data Flight {
  places: Places,
  seconds: Seconds = 12,
  frame_rate: FrameRate = 30,
  pacing: Pacing = :steady,
  upright: Upright = :audience,
  turn_rate: TurnRate = 30,
}
  where places[0].cue() is none and places[places.size - 1].cue() is none,
    timetable.misfit(places, seconds) is none, "must leave each move at least a second"

pub Flight is Json

// Where an audience that faces the front is looking when it looks straight ahead.
const straight_ahead = sphere.direction(0.0, 20.0)

pub fn Flight.frame_count(self) -> Size { @seconds * @frame_rate }

// `curve` is the one through the flight's places. Its legs are measured to a millionth of a degree,
// so that one between points that coincide has no length at all.
pub fn Flight.holds(self, curve: Curve) -> List<Hold> {
  claim result.map(it => it.point)
    == range_list(0, @places.size).filter(i => @places[i].stop is not none)
  claim every hold in result { timetable.keeps_time(hold, @places, @seconds, @frame_rate) }
  claim every later in 0..result.size {
    every earlier in 0..later {
      result[later].arrival - result[earlier].departure >= @frame_rate - 1
    }
  }

  lengths: List<Size> = List.filled_by(@places.size - 1, leg => {
    degrees = curve.distance_to(leg + 1) - curve.distance_to(leg)
    (degrees * 1e6).round().to_int() else panic("a length is finite")
  })

  timetable.holds(@places, lengths, @seconds, @frame_rate)
}

// The first frame is at the first place, and the last frame at the last.
pub fn Flight.poses(self) -> List<Pose> {
  claim result.size == @seconds * @frame_rate
  claim every i in 1..result.size {
    roll(result[i - 1], result[i]).abs() <= @turn_rate * 1000 / @frame_rate
  }

  // In every frame of a hold, the title is exactly at its point.
  spec holds = @holds(Curve.through(@places))
  claim every hold in holds {
    every frame in hold.arrival..=hold.departure {
      identical(result[frame].direction, @places[hold.point].direction())
    }
  }

  // A title that never rolled would pass that too, so it also has to keep up with being upright.
  spec route = result.map(pose => pose.direction)
  spec carried = drifts_along(route)
  claim keeps_up(
    range_list(0, result.size).map(frame => result[frame].rotation - carried[frame]),
    @wanted_twists(Curve.through(@places), holds, route, carried),
    @turn_rate * 1000 / @frame_rate,
    @frame_rate / 2,
  )

  curve = Curve.through(@places)
  count = @frame_count()
  holds = @holds(curve)
  directions = List.filled_by(count, frame => pacing.direction_in(self, frame, curve, holds))
  step = @turn_rate * units_per_degree / @frame_rate
  half_second = @frame_rate / 2

  // A title's twist is its rotation less its drift so far, and so changes by just its roll.
  drifts = drifts_along(directions)
  twists = turning.follow(@wanted_twists(curve, holds, directions, drifts), step, half_second)
  List.filled_by(count, frame => Pose {
    direction: directions[frame],
    rotation: twists[frame] + drifts[frame],
  })
}

// The twists that would keep a title upright, with no needless whole turn as it crosses the zenith.
fn Flight.wanted_twists(
  self,
  curve: Curve,
  holds: [Hold],
  directions: [Vector],
  drifts: [Int],
) -> List<Int> {
  require drifts.size == directions.size

  // They're upright wherever the smallest rolls are, and are just those if the limit allows them.
  spec smallest = @upright.twists_along(directions, drifts, holds)
  claim differ_by_whole_turns(result, smallest)
  claim if is_gradual(smallest, @turn_rate * 1000 / @frame_rate) { result == smallest }

  twists = @upright.twists_along(directions, drifts, holds)
  step = @turn_rate * units_per_degree / @frame_rate
  is_gentle = every i in 1..twists.size { (twists[i] - twists[i - 1]).abs() <= step }
  if is_gentle or @upright == :audience { return twists }

  undone = turning.alternate(twists, @crossings(curve, holds))
  if not @retraces_itself() { return undone }

  // Where the path only just misses the zenith, the frames can cut across to the other side of it,
  // and do so on the way out but not on the way back.
  turning.end_near(undone, undone[0] - drifts[drifts.size - 1])
}

// For each crossing of the zenith, the last frame that's clear of it before, and the first after.
fn Flight.crossings(self, curve: Curve, holds: [Hold]) -> List<Span> {
  clearance = 10.0 * hairs_breadth
  distances = List.filled_by(@frame_count(), frame => pacing.distance_in(self, frame, curve, holds))
  curve.crossings().map(distance => Span {
    first: distances.find_last_where(it => it < distance - clearance) else 0,
    last: distances.find_where(it => it > distance + clearance) else (distances.size - 1),
  })
}

// Whether the path goes out and comes back through the same places.
fn Flight.retraces_itself(self) -> Bool {
  points = @places.map(place => place.direction())
  every i, point in points {
    sphere.angle_between(point, points[points.size - 1 - i]) < hairs_breadth
  }
}

// The twists that would keep a title upright, each reached from the last by the smallest roll.
fn Upright.twists_along(self, directions: [Vector], drifts: [Int], holds: [Hold]) -> List<Int> {
  require drifts.size == directions.size
  claim result.size == directions.size
  claim is_gradual(result, 180_000)
  claim every i, direction in directions {
    if @rotation_at(direction) is some(rotation) {
      (result[i] + drifts[i] - rotation) % 360_000 == 0
    }
  }

  // A level title that stops at the zenith has the whole of its stay there to turn in.
  known = directions.map(direction => @rotation_at(direction))
  rotations = turning.fill_gaps(turning.split_gaps(known, holds.map(hold => hold.arrival)))
  turning.unwrap(List.filled_by(rotations.size, i => rotations[i] - drifts[i]))
}

// The rotation that would make a title upright, if it could turn as fast as it liked. It's none at
// the zenith for a title that's level with the rim, since every rotation is level there.
pub fn Upright.rotation_at(self, direction: Vector) -> Int? {
  if self == :rim and sphere.is_at_zenith(direction) { return none }
  up = match self {
    // An eye carries its sense of up along as it turns. The one direction for which that fails is
    // straight behind, which is below the rim.
    :audience => carry(sphere.heading(straight_ahead, zenith), straight_ahead, direction)
    // This reverses at the zenith, so it relies on being softened.
    :rim => sphere.heading(direction, zenith)
  }

  unturned = Pose { direction, rotation: 0 }
  some(in_units(up.dot(unturned.right()).atan2(up.dot(unturned.up()))))
}
