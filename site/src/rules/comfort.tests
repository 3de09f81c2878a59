import vectors { vec3 }
import ./flight { Flight, Pose }
import ./samples { climb }
import ./sphere { Place, angle_between }

fn track_of(design: Show) -> Track {
  Track(design.title.patches(design.flight.poses()), design.flight.frame_rate)
}

fn reports_on(design: Show) -> List<SeatReport> {
  survey(track_of(design), design.theater, design.limits)
}

test "the same climb is twice as fast from the front row as from the back" {
  reports = reports_on(climb)
  expect reports.map(it => it.speed.peak.round_to(3))
    == [14.264, 13.705, 14.264, 8.822, 8.971, 8.822, 6.988, 6.899, 6.988]
  expect reports.map(it => it.offset.peak.round_to(3))
    == [85.557, 82.301, 85.557, 67.038, 57.916, 67.038, 47.542, 32.002, 47.542]
  expect reports.filter(it => it.is_flagged()).map(it => it.seat.name()).join(" ")
    == "A1 A2 A3 B1 B3"
  expect reports[1].speed.spans() == [gauge.Span { first: 0, last: 37 }]
  expect reports[1].offset.spans() == [gauge.Span { first: 147, last: 239 }]
}

test "from the center of the dome, the speed is the path's length over its time" {
  expect track_of(climb)
    .speed(vec3(0.0, 0.0, 0.0), each(0, 1, 239))
    .is_near(80.0 * 30.0 / 239.0, 1e-6)
}

test "a title that spins on the spot is as fast as its corners" {
  poses = [0, 1000].map(rotation => Pose { direction: sphere.zenith, rotation })
  speed = Track(climb.title.patches(poses), 30).speed(vec3(0.0, 0.0, 0.0), 1)

  // A corner is 21.08° from the center, so it covers sin 21.08° of each degree that's turned.
  expect speed.is_near(10.79, 0.01)
}

test "a title on the right is out of range first for those on the left" {
  aside = Show { ..climb, flight: Flight { places: [Place(30.0, 30.0), Place(35.0, 30.0)] } }
  reports = reports_on(aside)
  expect reports[0].offset.is_exceeded and not reports[2].offset.is_exceeded
}

test "every measurement agrees with angles that are taken one at a time" (any_show: Show) {
  design = Show { ..any_show, flight: Flight { ..any_show.flight, seconds: 2 } }
  track = track_of(design)
  (eye, gaze) = (design.theater.eye(Seat { row: 1, column: 2 }), design.theater.gaze())
  for frame in 1..track.frames.size {
    (before, now) = (track.frames[frame - 1], track.frames[frame])
    var fastest = 0.0, furthest = 0.0
    for i, landmark in now {
      fastest = max(fastest, angle_between(before[i] - eye, landmark - eye))
      furthest = max(furthest, angle_between(landmark - eye, gaze))
    }

    expect track.speed(eye, frame).is_near(fastest * F64(design.flight.frame_rate), 1e-3)
    expect track.offset(eye, gaze, frame).is_near(furthest, 1e-3)
  }
}

expect gentle_seconds(climb) == 10
expect gentle_seconds(Show { ..climb, limits: Limits { speed: 15 } }) == 8

test "a path may be too long for any duration" {
  flight = Flight { places: [Place(0.0, 0.0), Place(180.0, 0.0)] }
  expect gentle_seconds(Show { ..climb, flight, limits: Limits { speed: 2 } }) is none
}
