// Where the title is in each frame: at a stop in its hold, and paced along the curve in between.
import ./curve { Curve }
import ./flight { Flight, FrameRate }
import ./sphere { Vector }
import ./timetable { Hold }

pub table Pacing | label: Str {
  steady         | "Steady"
  eased          | "Ease in and out"
}

pub fn direction_in(flight: Flight, frame: Size, curve: Curve, holds: [Hold]) -> Vector {
  proved require every later in 0..holds.size {
    every earlier in 0..later { holds[earlier].departure < holds[later].arrival }
  }

  proved require every hold in holds { hold.arrival <= hold.departure }

  claim every hold in holds {
    if hold.arrival <= frame <= hold.departure {
      identical(result, flight.places[hold.point].direction())
    }
  }

  if holds.first_where(it => it.arrival <= frame <= it.departure) is some(hold) {
    return flight.places[hold.point].direction()
  }

  curve.at_distance(distance_in(flight, frame, curve, holds))
}

// One end of a move: its frame, how far along the curve it is, and whether it's a stop.
data End { frame: Size, distance: F64, is_stop: Bool }

// How far along the curve the title is.
pub fn distance_in(flight: Flight, frame: Size, curve: Curve, holds: [Hold]) -> F64 {
  var from = End { frame: 0, distance: 0.0, is_stop: false }
  var to = End { frame: flight.frame_count() - 1, distance: curve.length(), is_stop: false }
  for hold in holds {
    distance = curve.distance_to(hold.point)
    if frame < hold.arrival {
      to = End { frame: hold.arrival, distance, is_stop: true }
      break
    }

    if frame <= hold.departure { return distance }
    from = End { frame: hold.departure, distance, is_stop: true }
  }

  share = flight.pacing.progress(frame, from, to, flight.frame_rate)
  from.distance + (to.distance - from.distance) * share
}

// How much of a move has been covered by one of its frames.
fn Pacing.progress(self, frame: Size, from: End, to: End, frame_rate: FrameRate) -> F64 {
  (gone, left, whole) = (F64(frame - from.frame), F64(to.frame - frame), F64(to.frame - from.frame))
  match self {
    :steady => {
      // While its speed changes evenly, the title covers half of what it would at full speed.
      ramp = min(F64(frame_rate), whole / 2.0)
      (rising, falling) =
        (if from.is_stop { ramp } else { 0.0 }, if to.is_stop { ramp } else { 0.0 })
      length = whole - (rising + falling) / 2.0
      if gone < rising { return gone * gone / (2.0 * rising) / length }
      if left < falling { return 1.0 - left * left / (2.0 * falling) / length }
      (gone - rising / 2.0) / length
    }
    :eased => {
      time = gone / whole
      time * time * (3.0 - 2.0 * time)
    }
  }
}
