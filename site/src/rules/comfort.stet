// What each seat sees of the title, and the rule that flags a seat.
import ./flight { Flight, FrameRate, Seconds, max_seconds }
import ./gauge { Gauge }
import ./outline { Outline }
import ./show { Limits, Show }
import ./sphere { Vector }
import ./theater { Seat, Theater }
import ./title { Patch }

// Where the title is in each frame.
pub data Track { frames: List<Outline>, frame_rate: FrameRate } where frames.size >= 2

pub fn Track.new(patches: [Patch], frame_rate: FrameRate) -> Track {
  Track { frames: patches.map(patch => Outline(patch)), frame_rate }
}

// How fast the fastest part crosses someone's view, in degrees a second. A frame's speed is
// measured from the frame before, and the first frame shares the second's.
pub fn Track.speed(self, eye: Vector, frame: Size) -> F64 {
  later = max(frame, 1)
  @frames[later].greatest_move(@frames[later - 1], eye) * F64(@frame_rate)
}

pub fn Track.speed_from(self, eye: Vector, limits: Limits) -> Gauge {
  Gauge(List.filled_by(@frames.size, frame => @speed(eye, frame)), F64(limits.speed))
}

// How far the furthest part is from where someone is looking, in degrees.
pub fn Track.offset(self, eye: Vector, gaze: Vector, frame: Size) -> F64 {
  @frames[frame].greatest_offset(eye, gaze)
}

// These two run as Wasm in the page, which keeps dragging smooth. Each call copies the track in, so
// they take every eye at once, and give each one a figure for each frame.
export fn speeds(track: Track, eyes: [Vector]) -> List<List<F64>> {
  eyes.map(eye => List.filled_by(track.frames.size, frame => track.speed(eye, frame)))
}

export fn offsets(track: Track, eyes: [Vector], gaze: Vector) -> List<List<F64>> {
  eyes.map(eye => List.filled_by(track.frames.size, frame => track.offset(eye, gaze, frame)))
}

pub data SeatReport { seat: Seat, speed: Gauge, offset: Gauge }

pub fn SeatReport.is_flagged(self) -> Bool { @speed.is_exceeded or @offset.is_exceeded }

pub table Verdict | label: Str {
  fine            | "fine"
  too_fast        | "too fast"
  out_of_range    | "out of range"
  both            | "too fast and out of range"
}

pub fn SeatReport.verdict(self) -> Verdict {
  claim (result != :fine) == @is_flagged()

  match (@speed.is_exceeded, @offset.is_exceeded) {
    (true, true) => :both
    (true, false) => :too_fast
    (false, true) => :out_of_range
    (false, false) => :fine
  }
}

spec fn is_slow_enough(track: Track, eye: Vector, limits: Limits) -> Bool {
  every frame in 0..track.frames.size { track.speed(eye, frame) <= F64(limits.speed) }
}

spec fn is_in_range(track: Track, eye: Vector, gaze: Vector, limits: Limits) -> Bool {
  every frame in 0..track.frames.size { track.offset(eye, gaze, frame) <= F64(limits.range) }
}

spec fn is_comfortable(track: Track, eye: Vector, gaze: Vector, limits: Limits) -> Bool {
  every frame in 0..track.frames.size {
    track.speed(eye, frame) <= F64(limits.speed)
      and track.offset(eye, gaze, frame) <= F64(limits.range)
  }
}

// Reports on every seat, in the order of `Theater.seats`.
pub fn survey(track: Track, house: Theater, limits: Limits) -> List<SeatReport> {
  claim result.map(report => report.seat) == house.seats()
  claim every report in result {
    report.is_flagged() == not is_comfortable(track, house.eye(report.seat), house.gaze(), limits)
  }

  // Each reason is given just when it applies.
  claim every report in result {
    (report.verdict() is :too_fast | :both)
      == not is_slow_enough(track, house.eye(report.seat), limits)
  }

  claim every report in result {
    (report.verdict() is :out_of_range | :both)
      == not is_in_range(track, house.eye(report.seat), house.gaze(), limits)
  }

  // Each gauge has its own seat's figure for every frame, so its peak is that seat's worst.
  claim every report in result {
    report.speed.limit == F64(limits.speed)
      and report.offset.limit == F64(limits.range)
      and report.speed.values.size == track.frames.size
      and report.offset.values.size == track.frames.size
  }

  claim every report in result {
    eye = house.eye(report.seat)
    every frame in 0..track.frames.size {
      identical(report.speed.values[frame], track.speed(eye, frame))
        and identical(report.offset.values[frame], track.offset(eye, house.gaze(), frame))
    }
  }

  seats = house.seats()
  eyes = seats.map(seat => house.eye(seat))
  (all_speeds, all_offsets) = (speeds(track, eyes), offsets(track, eyes, house.gaze()))
  List.filled_by(seats.size, i => SeatReport {
    seat: seats[i],
    speed: Gauge(all_speeds[i], F64(limits.speed)),
    offset: Gauge(all_offsets[i], F64(limits.range)),
  })
}

// Where the title would be in each frame, if the show lasted this long.
fn track_lasting(design: Show, seconds: Seconds) -> Track {
  poses = Flight { ..design.flight, seconds }.poses()
  Track(design.title.patches(poses), design.flight.frame_rate)
}

spec fn is_gentle(design: Show, seconds: Seconds) -> Bool {
  (track, house) = (track_lasting(design, seconds), design.theater)
  every seat in house.seats() { is_slow_enough(track, house.eye(seat), design.limits) }
}

// The first duration, from the show's own upward, at which the title is too fast for no seat.
//
// A longer show can be faster, since it has time for a turn that a shorter one cuts off. So each
// duration has to be tried.
pub fn gentle_seconds(design: Show) -> Seconds? {
  claim if result is some(found) { found >= design.flight.seconds and is_gentle(design, found) }

  // It passes over no duration that would do, and so refuses only if there's none.
  claim every seconds in design.flight.seconds..(result else (max_seconds + 1)) {
    not is_gentle(design, seconds)
  }

  eyes = design.theater.seats().map(seat => design.theater.eye(seat))
  var suspect = 0
  for seconds in design.flight.seconds..max_seconds + 1 {
    invariant every shorter in design.flight.seconds..seconds { not is_gentle(design, shorter) }

    track = track_lasting(design, seconds)
    suspect = find_too_fast(track, eyes, design.limits, suspect) else return seconds
  }

  none
}

// An eye that the title is too fast for, if there's one. This runs as Wasm too. The eye that ruled
// out one duration usually rules out the next, so it's passed as `suspect`, and is tried first.
export fn find_too_fast(track: Track, eyes: [Vector], limits: Limits, suspect: Size) -> Size? {
  claim (result is none) == (every eye in eyes { is_slow_enough(track, eye, limits) })

  if track.is_too_fast(eyes[suspect], limits) { return suspect }
  eyes.find_where(eye => track.is_too_fast(eye, limits))
}

fn Track.is_too_fast(self, eye: Vector, limits: Limits) -> Bool {
  claim result == not is_slow_enough(self, eye, limits)

  for frame in 0..@frames.size {
    if not (@speed(eye, frame) <= F64(limits.speed)) { return true }
  }

  false
}
