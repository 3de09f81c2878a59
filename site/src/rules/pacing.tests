import ./flight { expect_no_fast_roll }
import ./model
import ./pose { Pose }
import ./samples { Sketch, generated_flight_with_stops, overhead, with_stops }
import ./sphere { angle_between, direction }

test "the frames run from the first place to the last" {
  poses = overhead.poses()
  expect poses.size == 600
  expect angle_between(poses[0].direction, direction(0.0, 30.0)) < 1e-6
  expect angle_between(poses[100].direction, direction(0.0, 30.0 + 12000.0 / 599.0)) < 1e-6
  expect angle_between(poses[599].direction, direction(180.0, 30.0)) < 1e-6
}

test "an eased flight starts from rest, and peaks at one and a half times the steady speed" {
  poses = Flight { ..overhead, pacing: :eased }.poses()
  expect angle_between(poses[0].direction, poses[1].direction) < 0.002
  expect angle_between(poses[299].direction, poses[300].direction).is_near(180.0 / 599.0, 1e-4)
}

test "with no stops, the title goes along the whole curve in one move" (sketch: Sketch) {
  set_time_limit(120s)
  flight = sketch.flight()
  curve = Curve.through(flight.places)
  for frame, pose in flight.poses() {
    time = F64(frame) / F64(flight.frame_count() - 1)
    share = if flight.pacing == :eased { time * time * (3.0 - 2.0 * time) } else { time }
    expect pose.direction == curve.at(share)
  }
}

fn expect_true_move(flight: Flight, poses: [Pose], curve: Curve, from: Size, to: Size) {
  (start, end) = (curve.distance_to(from), curve.distance_to(to))
  stops = (flight.places[from].is_stop(), flight.places[to].is_stop())
  for i, share in model.progress(flight.pacing, poses.size - 1, flight.frame_rate, stops) {
    wanted = curve.at_distance(start + (end - start) * share)
    expect model.angle(poses[i].direction, wanted) < 1e-6 * (end - start) + 1e-4
  }

  // The step to or from a stop is a small part of the move's average, and so is no jump.
  small = 0.15 * (end - start) / F64(poses.size - 1) + 1e-4
  last = poses.size - 1
  if stops.0 {
    expect model.angle(poses[0].direction, poses[1].direction) < small
  }

  if stops.1 {
    expect model.angle(poses[last - 1].direction, poses[last].direction) < small
  }
}

fn expect_true_stops(flight: Flight) {
  (poses, curve) = (flight.poses(), Curve.through(flight.places))
  var point = 0, frame = 0
  for hold in flight.holds(curve) {
    if hold.point > 0 {
      expect_true_move(flight, poses[frame..hold.arrival + 1], curve, point, hold.point)
    }

    place = flight.places[hold.point]
    for pose in poses[hold.arrival..hold.departure + 1] {
      expect model.angle(pose.direction, model.toward(place.azimuth, place.elevation)) < 1e-12
    }

    point = hold.point
    frame = hold.departure
  }

  last = flight.places.size - 1
  if point < last { expect_true_move(flight, poses[frame..], curve, point, last) }
  expect_no_fast_roll(poses, flight)
}

test "on any path, the title holds still and moves as the model says, with no jump or flip" (
  sketch: Sketch,
  seed: u64,
) {
  set_time_limit(120s)
  expect_true_stops(with_stops(sketch.flight(), seed))
}

test "the title stops and moves as the model says where points coincide, or are at the zenith or rim" (
  seed: u64,
) {
  set_time_limit(120s)
  expect_true_stops(generated_flight_with_stops(seed))
}
