// How the title moves: the designer's choices, and the pose that they give it in each frame.
import json { Json }
import ./curve { Curve, hairs_breadth }
import ./gauge { Span }
import ./sphere { Place, Vector, carry, front, zenith }
import ./timetable { Hold }
import ./turning { differ_by_whole_turns, is_gradual, keeps_up, units_per_degree }

pub const max_places = 24
pub const max_seconds = 60

pub type Places = List<Place> where 2 <= it.size <= max_places, "must have 2 to 24 points"
pub type Seconds = Int where 2 <= it <= max_seconds
pub type FrameRate = Int where it == 24 or it == 30 or it == 60

// The fastest that a title may roll on the dome, in degrees a second.
pub type TurnRate = Int where 10 <= it <= 90

pub table Pacing | label: Str {
  steady         | "Steady"
  eased          | "Ease in and out"
}

pub table Upright | label: Str {
  audience        | "For an audience facing front"
  rim             | "Level with the dome's rim"
}

pub data Flight {
  places: Places,
  seconds: Seconds = 12,
  frame_rate: FrameRate = 30,
  pacing: Pacing = :steady,
  upright: Upright = :audience,
  turn_rate: TurnRate = 30,
}
  where places[0].cue() is none and places[places.size - 1].cue() is none,
    timetable.misfit(places, seconds) is none, "must leave each move at least a second"

pub Flight is Json

// `rotation` is clockwise, in thousandths of a degree. At 0, the title's top is toward the top of
// the fisheye frame. Unlike a roll from the horizon, that still means something at the zenith.
pub data Pose { direction: Vector, rotation: Int }

// Where an audience that faces the front is looking when it looks straight ahead.
const straight_ahead = sphere.direction(0.0, 20.0)

pub fn Flight.frame_count(self) -> Size { @seconds * @frame_rate }

// `curve` is the one through the flight's places. Its legs are measured to a millionth of a degree,
// so that one between points that coincide has no length at all.
pub fn Flight.holds(self, curve: Curve) -> List<Hold> {
  claim result.map(it => it.point)
    == range_list(0, @places.size).filter(i => @places[i].stop is not none)
  claim every hold in result { timetable.keeps_time(hold, @places, @seconds, @frame_rate) }
  claim every later in 0..result.size {
    every earlier in 0..later {
      result[later].arrival - result[earlier].departure >= @frame_rate - 1
    }
  }

  lengths: List<Size> = List.filled_by(@places.size - 1, leg => {
    degrees = curve.distance_to(leg + 1) - curve.distance_to(leg)
    (degrees * 1e6).round().to_int() else panic("a length is finite")
  })

  timetable.holds(@places, lengths, @seconds, @frame_rate)
}

// The first frame is at the first place, and the last frame at the last.
pub fn Flight.poses(self) -> List<Pose> {
  claim result.size == @seconds * @frame_rate
  claim every i in 1..result.size {
    roll(result[i - 1], result[i]).abs() <= @turn_rate * 1000 / @frame_rate
  }

  // In every frame of a hold, the title is exactly at its point.
  spec timed = @holds(Curve.through(@places))
  claim every hold in timed {
    every frame in hold.arrival..=hold.departure {
      identical(result[frame].direction, @places[hold.point].direction())
    }
  }

  // A title that never rolled would pass that too, so it also has to keep up with being upright.
  spec route = result.map(pose => pose.direction)
  spec carried = drifts_along(route)
  claim keeps_up(
    range_list(0, result.size).map(frame => result[frame].rotation - carried[frame]),
    @wanted_twists(Curve.through(@places), timed, route, carried),
    @turn_rate * 1000 / @frame_rate,
    @frame_rate / 2,
  )

  curve = Curve.through(@places)
  count = @frame_count()
  stays = @holds(curve)
  directions = List.filled_by(count, frame => @direction_in(frame, curve, stays))
  step = @turn_rate * units_per_degree / @frame_rate
  half_second = @frame_rate / 2

  // A title's twist is its rotation less its drift so far, and so changes by just its roll.
  drifts = drifts_along(directions)
  twists = turning.follow(@wanted_twists(curve, stays, directions, drifts), step, half_second)
  List.filled_by(count, frame => Pose {
    direction: directions[frame],
    rotation: twists[frame] + drifts[frame],
  })
}

// One end of a move: its frame, how far along the curve it is, and whether it's a stop.
data End { frame: Size, distance: F64, is_stop: Bool }

fn Flight.direction_in(self, frame: Size, curve: Curve, stays: [Hold]) -> Vector {
  proved require every later in 0..stays.size {
    every earlier in 0..later { stays[earlier].departure < stays[later].arrival }
  }

  proved require every hold in stays { hold.arrival <= hold.departure }

  claim every hold in stays {
    if hold.arrival <= frame <= hold.departure {
      identical(result, @places[hold.point].direction())
    }
  }

  if stays.first_where(it => it.arrival <= frame <= it.departure) is some(hold) {
    return @places[hold.point].direction()
  }

  curve.at_distance(@distance_in(frame, curve, stays))
}

// How far along the curve the title is.
fn Flight.distance_in(self, frame: Size, curve: Curve, stays: [Hold]) -> F64 {
  var from = End { frame: 0, distance: 0.0, is_stop: false }
  var to = End { frame: @frame_count() - 1, distance: curve.length(), is_stop: false }
  for hold in stays {
    distance = curve.distance_to(hold.point)
    if frame < hold.arrival {
      to = End { frame: hold.arrival, distance, is_stop: true }
      break
    }

    if frame <= hold.departure { return distance }
    from = End { frame: hold.departure, distance, is_stop: true }
  }

  share = @pacing.progress(frame, from, to, @frame_rate)
  from.distance + (to.distance - from.distance) * share
}

// How much of a move has been covered by one of its frames.
fn Pacing.progress(self, frame: Size, from: End, to: End, frame_rate: FrameRate) -> F64 {
  (gone, left, whole) = (F64(frame - from.frame), F64(to.frame - frame), F64(to.frame - from.frame))
  match self {
    :steady => {
      // While its speed changes evenly, the title covers half of what it would at full speed.
      ramp = min(F64(frame_rate), whole / 2.0)
      (rising, falling) =
        (if from.is_stop { ramp } else { 0.0 }, if to.is_stop { ramp } else { 0.0 })
      length = whole - (rising + falling) / 2.0
      if gone < rising { return gone * gone / (2.0 * rising) / length }
      if left < falling { return 1.0 - left * left / (2.0 * falling) / length }
      (gone - rising / 2.0) / length
    }
    :eased => {
      time = gone / whole
      time * time * (3.0 - 2.0 * time)
    }
  }
}

// The twists that would keep a title upright, with no needless whole turn as it crosses the zenith.
fn Flight.wanted_twists(
  self,
  curve: Curve,
  stays: [Hold],
  directions: [Vector],
  drifts: [Int],
) -> List<Int> {
  require drifts.size == directions.size

  // They're upright wherever the smallest rolls are, and are just those if the limit allows them.
  spec smallest = @upright.twists_along(directions, drifts, stays)
  claim differ_by_whole_turns(result, smallest)
  claim if is_gradual(smallest, @turn_rate * 1000 / @frame_rate) { result == smallest }

  twists = @upright.twists_along(directions, drifts, stays)
  step = @turn_rate * units_per_degree / @frame_rate
  is_gentle = every i in 1..twists.size { (twists[i] - twists[i - 1]).abs() <= step }
  if is_gentle or @upright == :audience { return twists }

  undone = turning.alternate(twists, @crossings(curve, stays))
  if not @retraces_itself() { return undone }

  // Where the path only just misses the zenith, the frames can cut across to the other side of it,
  // and do so on the way out but not on the way back.
  turning.end_near(undone, undone[0] - drifts[drifts.size - 1])
}

// For each crossing of the zenith, the last frame that's clear of it before, and the first after.
fn Flight.crossings(self, curve: Curve, stays: [Hold]) -> List<Span> {
  clearance = 10.0 * hairs_breadth
  distances = List.filled_by(@frame_count(), frame => @distance_in(frame, curve, stays))
  curve.crossings().map(distance => Span {
    first: distances.find_last_where(it => it < distance - clearance) else 0,
    last: distances.find_where(it => it > distance + clearance) else (distances.size - 1),
  })
}

// Whether the path goes out and comes back through the same places.
fn Flight.retraces_itself(self) -> Bool {
  points = @places.map(place => place.direction())
  every i, point in points {
    sphere.angle_between(point, points[points.size - 1 - i]) < hairs_breadth
  }
}

// The twists that would keep a title upright, each reached from the last by the smallest roll.
fn Upright.twists_along(self, directions: [Vector], drifts: [Int], stays: [Hold]) -> List<Int> {
  require drifts.size == directions.size
  claim result.size == directions.size
  claim is_gradual(result, 180_000)
  claim every i, direction in directions {
    if @rotation_at(direction) is some(rotation) {
      (result[i] + drifts[i] - rotation) % 360_000 == 0
    }
  }

  // A level title that stops at the zenith has the whole of its stay there to turn in.
  known = directions.map(direction => @rotation_at(direction))
  rotations = turning.fill_gaps(turning.split_gaps(known, stays.map(hold => hold.arrival)))
  turning.unwrap(List.filled_by(rotations.size, i => rotations[i] - drifts[i]))
}

// The rotation that would make a title upright, if it could turn as fast as it liked. It's none at
// the zenith for a title that's level with the rim, since every rotation is level there.
pub fn Upright.rotation_at(self, direction: Vector) -> Int? {
  if self == :rim and sphere.is_at_zenith(direction) { return none }
  up = match self {
    // An eye carries its sense of up along as it turns. The one direction for which that fails is
    // straight behind, which is below the rim.
    :audience => carry(sphere.heading(straight_ahead, zenith), straight_ahead, direction)
    // This reverses at the zenith, so it relies on being softened.
    :rim => sphere.heading(direction, zenith)
  }

  unturned = Pose { direction, rotation: 0 }
  some(in_units(up.dot(unturned.right()).atan2(up.dot(unturned.up()))))
}

// How far a title turns on the dome from one frame to the next, apart from being carried along.
pub spec fn roll(before: Pose, now: Pose) -> Int {
  now.rotation - before.rotation - drift(before.direction, now.direction)
}

// How much a title's rotation changes just by being carried along the shortest arc, with no twist.
// That's the area of the triangle which the arc makes with the zenith.
fn drift(from: Vector, to: Vector) -> Int {
  in_units(2.0 * from.cross(to).z.atan2(1.0 + from.z + to.z + from.dot(to)))
}

// The drift from the first direction to each one, by way of those between.
fn drifts_along(directions: [Vector]) -> List<Int> {
  claim result.size == directions.size
  claim every i in 0..result.size {
    result[i] == if i == 0 { 0 } else { result[i - 1] + drift(directions[i - 1], directions[i]) }
  }

  var drifts = List<Int>()
  for i, direction in directions {
    drifts.push(if i == 0 { 0 } else { drifts[i - 1] + drift(directions[i - 1], direction) })
  }

  drifts
}

fn in_units(radians: F64) -> Int {
  (radians.to_degrees() * F64(units_per_degree)).round().to_int() else panic("an angle is finite")
}

pub fn Pose.degrees(self) -> F64 { F64(@rotation) / F64(units_per_degree) }

// The way from the title's center to its top.
pub fn Pose.up(self) -> Vector {
  angle = @degrees().to_radians()
  carry(sphere.right * angle.sin() - front * angle.cos(), zenith, @direction)
}

// The way that the title is read, from inside the dome.
pub fn Pose.right(self) -> Vector { @direction.cross(@up()) }
