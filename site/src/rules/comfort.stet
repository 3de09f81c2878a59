// What each seat sees of the title, and the rule that flags a seat.
import ./flight { FrameRate, Seconds, max_seconds }
import ./gauge { Gauge, Span }
import ./show { Limits, Show }
import ./sphere { Vector }
import ./theater { Seat, Theater }
import ./title { Landmarks, Patch, landmark_count }

// Where the title's landmarks are in each frame.
pub data Track { frames: List<Landmarks>, frame_rate: FrameRate } where frames.size >= 2

pub fn Track.new(patches: [Patch], frame_rate: FrameRate) -> Track {
  Track { frames: patches.map(patch => patch.landmarks()), frame_rate }
}

// How fast the fastest landmark crosses someone's view, in degrees a second. A frame's speed is
// measured from the frame before, and the first frame shares the second's.
pub fn Track.speed(self, eye: Vector, frame: Size) -> F64 {
  later = max(frame, 1)
  var least = 1.0
  for i in 0..landmark_count {
    least = min(least, cosine(@frames[later - 1][i] - eye, @frames[later][i] - eye))
  }

  angle_with_cosine(least) * F64(@frame_rate)
}

pub fn Track.speed_from(self, eye: Vector, limits: Limits) -> Gauge {
  Gauge(List.filled_by(@frames.size, frame => @speed(eye, frame)), F64(limits.speed))
}

// How far the furthest landmark is from where someone is looking, in degrees.
pub fn Track.offset(self, eye: Vector, gaze: Vector, frame: Size) -> F64 {
  var least = 1.0
  for landmark in @frames[frame] { least = min(least, cosine(landmark - eye, gaze)) }
  angle_with_cosine(least)
}

// Comparing cosines leaves one angle to work out for a frame, and not one for each landmark.
fn cosine(a: Vector, b: Vector) -> F64 {
  a.dot(b) / (a.length_squared() * b.length_squared()).sqrt()
}

fn angle_with_cosine(value: F64) -> F64 { max(value, -1.0).acos().to_degrees() }

pub data SeatReport { seat: Seat, speed: Gauge, offset: Gauge }

pub fn SeatReport.is_flagged(self) -> Bool { @speed.is_exceeded or @offset.is_exceeded }

spec fn is_comfortable(track: Track, eye: Vector, gaze: Vector, limits: Limits) -> Bool {
  every frame in 0..track.frames.size {
    track.speed(eye, frame) <= F64(limits.speed)
      and track.offset(eye, gaze, frame) <= F64(limits.range)
  }
}

// Reports on every seat, in the order of `Theater.seats`.
pub fn survey(track: Track, house: Theater, limits: Limits) -> List<SeatReport> {
  claim result.map(report => report.seat) == house.seats()
  claim every report in result {
    report.is_flagged() == not is_comfortable(track, house.eye(report.seat), house.gaze(), limits)
  }

  house.seats().map(seat => watch_from(seat, track, house, limits))
}

fn watch_from(seat: Seat, track: Track, house: Theater, limits: Limits) -> SeatReport {
  claim result.seat == seat
  claim result.is_flagged() == not is_comfortable(track, house.eye(seat), house.gaze(), limits)

  (eye, gaze) = (house.eye(seat), house.gaze())
  offsets = List.filled_by(track.frames.size, frame => track.offset(eye, gaze, frame))
  SeatReport {
    seat,
    speed: track.speed_from(eye, limits),
    offset: Gauge(offsets, F64(limits.range)),
  }
}

// A longer duration at which the title is too fast for no seat, or none if the longest won't do.
pub fn gentle_seconds(design: Show) -> Seconds? {
  var slower = copy design.flight
  loop {
    track = Track(design.title.patches(slower.poses()), slower.frame_rate)
    reports = survey(track, design.theater, design.limits)
    if not reports.any(report => report.speed.is_exceeded) { return slower.seconds }
    if slower.seconds == max_seconds { return none }

    // Speed falls almost in proportion to time. Turning doesn't, so each guess is measured.
    peak = reports.map(report => report.speed.peak).max() else panic("a theater has seats")
    guess = (F64(slower.seconds) * peak / F64(design.limits.speed)).ceil()
    slower.seconds = guess.to_int_clamped(slower.seconds + 1, max_seconds)
  }
}
