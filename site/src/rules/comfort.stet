// What each seat sees of the title, and the rule that flags a seat.
import ./flight { Flight, FrameRate, Seconds, max_seconds }
import ./gauge { Gauge, Span }
import ./outline { Outline }
import ./show { Limits, Show }
import ./sphere { Vector }
import ./theater { Seat, Theater }
import ./title { Patch }

// Where the title is in each frame.
pub data Track { frames: List<Outline>, frame_rate: FrameRate } where frames.size >= 2

pub fn Track.new(patches: [Patch], frame_rate: FrameRate) -> Track {
  Track { frames: patches.map(patch => Outline(patch)), frame_rate }
}

// How fast the fastest part crosses someone's view, in degrees a second. A frame's speed is
// measured from the frame before, and the first frame shares the second's.
pub fn Track.speed(self, eye: Vector, frame: Size) -> F64 {
  later = max(frame, 1)
  @frames[later].greatest_move(@frames[later - 1], eye) * F64(@frame_rate)
}

pub fn Track.speed_from(self, eye: Vector, limits: Limits) -> Gauge {
  Gauge(List.filled_by(@frames.size, frame => @speed(eye, frame)), F64(limits.speed))
}

// How far the furthest part is from where someone is looking, in degrees.
pub fn Track.offset(self, eye: Vector, gaze: Vector, frame: Size) -> F64 {
  @frames[frame].greatest_offset(eye, gaze)
}

// These two run as Wasm in the page, which keeps dragging smooth. Each call copies the track in, so
// they take every eye at once, and give each one a figure for each frame.
export fn speeds(track: Track, eyes: [Vector]) -> List<List<F64>> {
  eyes.map(eye => List.filled_by(track.frames.size, frame => track.speed(eye, frame)))
}

export fn offsets(track: Track, eyes: [Vector], gaze: Vector) -> List<List<F64>> {
  eyes.map(eye => List.filled_by(track.frames.size, frame => track.offset(eye, gaze, frame)))
}

pub data SeatReport { seat: Seat, speed: Gauge, offset: Gauge }

pub fn SeatReport.is_flagged(self) -> Bool { @speed.is_exceeded or @offset.is_exceeded }

pub table Verdict | label: Str {
  fine            | "fine"
  too_fast        | "too fast"
  out_of_range    | "out of range"
  both            | "too fast and out of range"
}

pub fn SeatReport.verdict(self) -> Verdict {
  claim (result != :fine) == @is_flagged()

  match (@speed.is_exceeded, @offset.is_exceeded) {
    (true, true) => :both
    (true, false) => :too_fast
    (false, true) => :out_of_range
    (false, false) => :fine
  }
}

spec fn is_slow_enough(track: Track, eye: Vector, limits: Limits) -> Bool {
  every frame in 0..track.frames.size { track.speed(eye, frame) <= F64(limits.speed) }
}

spec fn is_in_range(track: Track, eye: Vector, gaze: Vector, limits: Limits) -> Bool {
  every frame in 0..track.frames.size { track.offset(eye, gaze, frame) <= F64(limits.range) }
}

spec fn is_comfortable(track: Track, eye: Vector, gaze: Vector, limits: Limits) -> Bool {
  every frame in 0..track.frames.size {
    track.speed(eye, frame) <= F64(limits.speed)
      and track.offset(eye, gaze, frame) <= F64(limits.range)
  }
}

// Reports on every seat, in the order of `Theater.seats`.
pub fn survey(track: Track, house: Theater, limits: Limits) -> List<SeatReport> {
  claim result.map(report => report.seat) == house.seats()
  claim every report in result {
    report.is_flagged() == not is_comfortable(track, house.eye(report.seat), house.gaze(), limits)
  }

  // Each reason is given just when it applies.
  claim every report in result {
    (report.verdict() is :too_fast | :both)
      == not is_slow_enough(track, house.eye(report.seat), limits)
  }

  claim every report in result {
    (report.verdict() is :out_of_range | :both)
      == not is_in_range(track, house.eye(report.seat), house.gaze(), limits)
  }

  // Each gauge has its own seat's figure for every frame, so its peak is that seat's worst.
  claim every report in result {
    report.speed.limit == F64(limits.speed)
      and report.offset.limit == F64(limits.range)
      and report.speed.values.size == track.frames.size
      and report.offset.values.size == track.frames.size
  }

  claim every report in result {
    eye = house.eye(report.seat)
    every frame in 0..track.frames.size {
      identical(report.speed.values[frame], track.speed(eye, frame))
        and identical(report.offset.values[frame], track.offset(eye, house.gaze(), frame))
    }
  }

  seats = house.seats()
  eyes = seats.map(seat => house.eye(seat))
  (all_speeds, all_offsets) = (speeds(track, eyes), offsets(track, eyes, house.gaze()))
  List.filled_by(seats.size, i => SeatReport {
    seat: seats[i],
    speed: Gauge(all_speeds[i], F64(limits.speed)),
    offset: Gauge(all_offsets[i], F64(limits.range)),
  })
}

// A longer duration at which the title is too fast for no seat, or none if the longest won't do.
// A turn doesn't slow down in proportion to the time, so this searches by halves and measures.
pub fn gentle_seconds(design: Show) -> Seconds? {
  if is_too_fast(design, max_seconds) { return none }
  var too_short: Int = design.flight.seconds - 1, enough = max_seconds
  while enough - too_short > 1 {
    middle = (too_short + enough) / 2
    if is_too_fast(design, middle) { too_short = middle } else { enough = middle }
  }

  enough
}

fn is_too_fast(design: Show, seconds: Seconds) -> Bool {
  poses = Flight { ..design.flight, seconds }.poses()
  track = Track(design.title.patches(poses), design.flight.frame_rate)
  eyes = design.theater.seats().map(seat => design.theater.eye(seat))
  speeds(track, eyes).any(values => Gauge(values, F64(design.limits.speed)).is_exceeded)
}
