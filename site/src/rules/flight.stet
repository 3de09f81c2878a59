// How the title moves: the designer's choices, and the pose that they give it in each frame.
//
// `Flight.poses` asks pacing.stet where the title is, upright.stet which way up it should be there,
// and turning.stet how near to that the turn limit lets it keep.
import json { Json }
import ./curve { Curve }
import ./pacing { Pacing }
import ./pose { Pose, drifts_along, roll }
import ./sphere { Place }
import ./timetable { Hold }
import ./turning { keeps_up, units_per_degree }
import ./upright { Upright, wanted_twists }

pub const max_places = 24
pub const min_seconds = 2
pub const max_seconds = 60
pub const min_turn_rate = 10
pub const max_turn_rate = 90

pub type Places = List<Place> where 2 <= it.size <= max_places, "must have 2 to 24 points"
pub type Seconds = Int where min_seconds <= it <= max_seconds
pub type FrameRate = Int where it == 24 or it == 30 or it == 60

// The fastest that a title may roll on the dome, in degrees a second.
pub type TurnRate = Int where min_turn_rate <= it <= max_turn_rate

pub data Flight {
  places: Places,
  seconds: Seconds = 12,
  frame_rate: FrameRate = 30,
  pacing: Pacing = :steady,
  upright: Upright = :audience,
  turn_rate: TurnRate = 30,
}
  where places[0].cue() is none and places[places.size - 1].cue() is none,
    timetable.misfit(places, seconds) is none, "must leave each move at least a second"

pub Flight is Json

pub fn Flight.frame_count(self) -> Size { @seconds * @frame_rate }

// When a frame begins, in seconds from the start of the show.
pub fn Flight.time_of(self, frame: Size) -> F64 { F64(frame) / F64(@frame_rate) }

// The turn limit for one frame, in thousandths of a degree.
pub fn Flight.roll_limit(self) -> Size { @turn_rate * units_per_degree / @frame_rate }

// `curve` is the one through the flight's places. Its legs are measured to a millionth of a degree,
// so that one between points that coincide has no length at all.
pub fn Flight.holds(self, curve: Curve) -> List<Hold> {
  claim result.map(it => it.point)
    == range_list(0, @places.size).filter(i => @places[i].stop is not none)
  claim every hold in result { timetable.keeps_time(hold, @places, @seconds, @frame_rate) }
  claim every later in 0..result.size {
    every earlier in 0..later {
      result[later].arrival - result[earlier].departure >= @frame_rate - 1
    }
  }

  lengths: List<Size> = List.filled_by(@places.size - 1, leg => {
    degrees = curve.distance_to(leg + 1) - curve.distance_to(leg)
    (degrees * 1e6).round().to_int() else panic("a length is finite")
  })

  timetable.holds(@places, lengths, @seconds, @frame_rate)
}

// The first frame is at the first place, and the last frame at the last.
pub fn Flight.poses(self) -> List<Pose> {
  claim result.size == @seconds * @frame_rate
  claim every i in 1..result.size {
    roll(result[i - 1], result[i]).abs() <= @turn_rate * 1000 / @frame_rate
  }

  // In every frame of a hold, the title is exactly at its point.
  spec holds = @holds(Curve.through(@places))
  claim every hold in holds {
    every frame in hold.arrival..=hold.departure {
      identical(result[frame].direction, @places[hold.point].direction())
    }
  }

  // A title that never rolled would pass that too, so it also has to keep up with being upright.
  spec route = result.map(pose => pose.direction)
  spec carried = drifts_along(route)
  claim keeps_up(
    range_list(0, result.size).map(frame => result[frame].rotation - carried[frame]),
    wanted_twists(self, Curve.through(@places), holds, route, carried),
    @turn_rate * 1000 / @frame_rate,
    @frame_rate / 2,
  )

  curve = Curve.through(@places)
  count = @frame_count()
  holds = @holds(curve)
  directions = List.filled_by(count, frame => pacing.direction_in(self, frame, curve, holds))
  half_second = @frame_rate / 2

  // A title's twist is its rotation less its drift so far, and so changes by just its roll.
  drifts = drifts_along(directions)
  wanted = wanted_twists(self, curve, holds, directions, drifts)
  twists = turning.follow(wanted, @roll_limit(), half_second)
  List.filled_by(count, frame => Pose {
    direction: directions[frame],
    rotation: twists[frame] + drifts[frame],
  })
}
