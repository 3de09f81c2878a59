import random
import ./model
import ./samples { Sketch, generated_flight_with_stops, generated_show, overhead }
import ./sphere { angle_between }

// Each frame's drift is rounded to a thousandth of a degree.
pub fn expect_no_fast_roll(poses: [Pose], flight: Flight) {
  turn_limit = F64(flight.turn_rate) / F64(flight.frame_rate)
  for i in 1..poses.size {
    expect model.axes(poses[i]).roll_since(model.axes(poses[i - 1])).abs() <= turn_limit + 0.000501
  }
}

fn expect_no_flip(flight: Flight) {
  poses = flight.poses()
  expect_no_fast_roll(poses, flight)
  move_limit = 1.5 * Curve.through(flight.places).length() / F64(poses.size - 1)
  for i in 1..poses.size {
    moved = angle_between(poses[i - 1].direction, poses[i].direction)
    expect moved <= move_limit + 1e-4
  }
}

// How far a title would have to roll on the way to each frame, to be upright in them all.
fn turns_called_for(poses: [Pose], upright: Upright) -> List<F64> {
  unturned = poses.map(pose => model.axes(Pose { ..pose, rotation: 0 }))
  var totals: List<F64> = [0.0]
  for i in 1..poses.size {
    (before, now) = (unturned[i - 1], unturned[i])
    rolled = now.roll_since(before) - now.lean(upright) + before.lean(upright)
    turn = ((rolled + 180.0).floor_mod(360.0) - 180.0).abs()
    is_unknown =
      upright == :rim and poses[i - 1..i + 1].any(it => model.elevation(it.direction) > 89.999)
    totals.push(totals[i - 1] + if is_unknown { 180.0 } else { turn })
  }

  totals
}

// Wherever the turn limit isn't in the way, only the easing of turns may make a title lean. That's
// by a quarter of a second's turning, and not at all in the first and last frames.
fn expect_upright(flight: Flight) {
  poses = flight.poses()
  totals = turns_called_for(poses, flight.upright)
  for frame, pose in poses {
    // Each frame's rotation is rounded to a thousandth of a degree.
    var pace = 0.001
    for other, total in totals {
      if other != frame {
        pace = max(pace, (total - totals[frame]) / F64(other - frame) + 0.002)
      }
    }

    if pace * F64(flight.frame_rate) > F64(flight.turn_rate) { continue }
    frames = min(flight.frame_rate / 4 + 1, min(frame, poses.size - 1 - frame))
    expect model.lean(pose, flight.upright).abs() <= pace * F64(frames) + 0.002
  }
}

test "on any path, a title is upright wherever the turn limit lets it be" (sketch: Sketch) {
  set_time_limit(120s)
  expect_upright(sketch.flight())
}

test "a title is upright on a generated path, in either sense" (seed: u64, upright: Upright) {
  set_time_limit(120s)
  expect_upright(Flight { ..generated_show(seed, max_seconds: 12).flight, upright })
}

// Few of the paths above go round the dome quickly and still call for little roll.
test "a title is upright as it races round the dome, low down" (seed: u64, upright: Upright) {
  set_time_limit(120s)
  var chance = random.new(seed)
  (stride, highest) = (chance.between(-120, 120), chance.between(0, 10))
  places = List.filled_by(chance.between(2, 8), i => {
    Place(F64((i * stride).floor_mod(360) - 180), F64(chance.between(0, highest)))
  })

  flight = Flight { ..generated_show(seed, max_seconds: 12).flight, places, upright }
  expect_upright(flight)
  expect_no_flip(flight)
}

// In a minute, no straight path that keeps off the back of the dome comes near the turn limit.
test "a slow title never leans by a degree for an audience facing front" (from: Place, to: Place) {
  set_time_limit(120s)
  places: Places = [from, to].map(it => Place(it.azimuth / 2.0, it.elevation))
  for pose in Flight { places, seconds: 60, frame_rate: 24 }.poses() {
    expect model.lean(pose, :audience).abs() < 1.0
  }
}

test "a turn overhead gathers speed and loses it without a jolt" {
  rotations = Flight { ..overhead, upright: :rim }.poses().map(pose => pose.rotation)
  for i in 2..rotations.size {
    expect (rotations[i] - 2 * rotations[i - 1] + rotations[i - 2]).abs() <= 40
  }
}

test "passing through the zenith, or just beside it, never flips the title" {
  top = Place(90.0, each(90.0, 89.9, 88.0))
  from = each(0.0, 45.0, 90.0, 180.0)
  places: Places = [Place(from, 10.0), top, Place(from - 180.0, 10.0)]
  expect_no_flip(Flight { places, seconds: 4, upright: each(Upright.audience, Upright.rim) })
}

test "no path makes the title flip or jump" (sketch: Sketch) {
  set_time_limit(120s)
  expect_no_flip(sketch.flight())
}

test "a title that stops is upright wherever the turn limit lets it be" (seed: u64) {
  set_time_limit(120s)
  expect_upright(generated_flight_with_stops(seed))
}

// Staying level takes a roll of 290°, and the limit allows 150° on the way there.
test "a title that arrives leaning goes on coming upright while it holds" {
  var places = copy samples.round_the_zenith(5, 30).places
  places[5].stop = timetable.Stop { hold: 10.0 }
  leans =
    Flight { places, seconds: 15, upright: :rim }.poses().map(it => model.lean(it, :rim).abs())
  expect leans[150] > 45.0 and leans[180].is_near(leans[150] - 30.0, 0.1) and leans[449] < 0.01
}
