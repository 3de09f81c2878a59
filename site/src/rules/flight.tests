import random
import ./model
import ./records
import ./samples {
  PlainPlace, Sketch, generated_flight_with_stops, generated_show, halting_overhead,
  level_rotations, overhead, stop_at, with_stops,
}
import ./sphere { Azimuth, angle_between }

fn pose_at(place: Place, upright: Upright) -> Pose {
  Flight { places: [place, place], seconds: 2, upright }.poses()[0]
}

// Each frame's drift is rounded to a thousandth of a degree.
pub fn expect_no_fast_roll(poses: [Pose], flight: Flight) {
  turn_limit = F64(flight.turn_rate) / F64(flight.frame_rate)
  for i in 1..poses.size {
    expect model.axes(poses[i]).roll_since(model.axes(poses[i - 1])).abs() <= turn_limit + 0.000501
  }
}

fn expect_no_flip(flight: Flight) {
  poses = flight.poses()
  expect_no_fast_roll(poses, flight)
  move_limit = 1.5 * Curve.through(flight.places).length() / F64(poses.size - 1)
  for i in 1..poses.size {
    moved = angle_between(poses[i - 1].direction, poses[i].direction)
    expect moved <= move_limit + 1e-4
  }
}

test "a title at the front is upright, and reads to the right" {
  pose = pose_at(Place(0.0, 0.0), each(Upright.audience, Upright.rim))
  expect pose.rotation == 0
  expect angle_between(pose.up(), zenith) < 1e-6
  expect angle_between(pose.right(), sphere.right) < 1e-6
}

test "a title that's level with the rim has its top toward the middle of the frame" {
  expect pose_at(Place(90.0, 25.0), :rim).rotation == -90_000
  expect pose_at(Place(-135.0, 60.0), :rim).rotation == 135_000
  expect angle_between(pose_at(Place(90.0, 0.0), :rim).up(), zenith) < 1e-6
}

// A dome that's tilted by 20° has the room's horizon through these two places.
expect pose_at(Place(90.0, 0.0), :audience).rotation == -70_000
expect pose_at(Place(-90.0, 0.0), :audience).rotation == 70_000

test "a title that stays put is upright, anywhere on the dome" (
  place: PlainPlace,
  upright: Upright,
) {
  if upright == :rim and place.elevation > 89.999 { return }  // Every rotation is level there.
  expect model.lean(pose_at(place, upright), upright).abs() <= 0.001
}

// How far a title would have to roll on the way to each frame, to be upright in them all.
fn turns_called_for(poses: [Pose], upright: Upright) -> List<F64> {
  unturned = poses.map(pose => model.axes(Pose { ..pose, rotation: 0 }))
  var totals: List<F64> = [0.0]
  for i in 1..poses.size {
    (before, now) = (unturned[i - 1], unturned[i])
    rolled = now.roll_since(before) - now.lean(upright) + before.lean(upright)
    turn = ((rolled + 180.0).floor_mod(360.0) - 180.0).abs()
    is_unknown =
      upright == :rim and poses[i - 1..i + 1].any(it => model.elevation(it.direction) > 89.999)
    totals.push(totals[i - 1] + if is_unknown { 180.0 } else { turn })
  }

  totals
}

// Wherever the turn limit isn't in the way, only the easing of turns may make a title lean. That's
// by a quarter of a second's turning, and not at all in the first and last frames.
fn expect_upright(flight: Flight) {
  poses = flight.poses()
  totals = turns_called_for(poses, flight.upright)
  for frame, pose in poses {
    // Each frame's rotation is rounded to a thousandth of a degree.
    var pace = 0.001
    for other, total in totals {
      if other != frame {
        pace = max(pace, (total - totals[frame]) / F64(other - frame) + 0.002)
      }
    }

    if pace * F64(flight.frame_rate) > F64(flight.turn_rate) { continue }
    frames = min(flight.frame_rate / 4 + 1, min(frame, poses.size - 1 - frame))
    expect model.lean(pose, flight.upright).abs() <= pace * F64(frames) + 0.002
  }
}

test "on any path, a title is upright wherever the turn limit lets it be" (sketch: Sketch) {
  set_time_limit(120s)
  expect_upright(sketch.flight())
}

test "a title is upright on a generated path, in either sense" (seed: u64, upright: Upright) {
  set_time_limit(120s)
  expect_upright(Flight { ..generated_show(seed, max_seconds: 12).flight, upright })
}

// Few of the paths above go round the dome quickly and still call for little roll.
test "a title is upright as it races round the dome, low down" (seed: u64, upright: Upright) {
  set_time_limit(120s)
  var chance = random.new(seed)
  (stride, highest) = (chance.between(-120, 120), chance.between(0, 10))
  places = List.filled_by(chance.between(2, 8), i => {
    Place(F64((i * stride).floor_mod(360) - 180), F64(chance.between(0, highest)))
  })

  flight = Flight { ..generated_show(seed, max_seconds: 12).flight, places, upright }
  expect_upright(flight)
  expect_no_flip(flight)
}

// In a minute, no straight path that keeps off the back of the dome comes near the turn limit.
test "a slow title never leans by a degree for an audience facing front" (from: Place, to: Place) {
  set_time_limit(120s)
  places: Places = [from, to].map(it => Place(it.azimuth / 2.0, it.elevation))
  for pose in Flight { places, seconds: 60, frame_rate: 24 }.poses() {
    expect model.lean(pose, :audience).abs() < 1.0
  }
}

test "for an audience facing front, a title sails straight overhead without turning" {
  expect overhead.poses().all(pose => pose.rotation == 0)
}

test "a title that's level with the rim turns round slowly, and is halfway at the zenith" {
  poses = Flight { ..overhead, upright: :rim }.poses()
  expect poses[0].rotation == 0
  expect poses[300].degrees().abs().is_near(90.0, 1.0)
  expect poses[599].rotation.abs() == 180_000
}

test "a turn overhead gathers speed and loses it without a jolt" {
  rotations = Flight { ..overhead, upright: :rim }.poses().map(pose => pose.rotation)
  for i in 2..rotations.size {
    expect (rotations[i] - 2 * rotations[i - 1] + rotations[i - 2]).abs() <= 40
  }
}

test "passing through the zenith, or just beside it, never flips the title" {
  top = Place(90.0, each(90.0, 89.9, 88.0))
  from = each(0.0, 45.0, 90.0, 180.0)
  places: Places = [Place(from, 10.0), top, Place(from - 180.0, 10.0)]
  expect_no_flip(Flight { places, seconds: 4, upright: each(Upright.audience, Upright.rim) })
}

test "no path makes the title flip or jump" (sketch: Sketch) {
  set_time_limit(120s)
  expect_no_flip(sketch.flight())
}

test "a title that rises to the zenith keeps the rotation that it arrives with" {
  top = each(Place(40.0, 89.9), Place(40.0, 90.0), Place(-135.0, 90.0))
  expect level_rotations([Place(40.0, 20.0), top], pacing: each(Pacing.all))
    == List.filled(360, -40_000)
}

test "a title that drops from the zenith already has the rotation that it leaves with" {
  expect level_rotations([Place(0.0, 90.0), Place(90.0, 30.0)], pacing: each(Pacing.all))
    == List.filled(360, -90_000)
}

// In 10 seconds, frame 161 is exactly at the zenith, after 70° of the 130°.
test "a frame that falls on the zenith doesn't send the title the long way round" {
  top = Place(0.0, 90.0)
  rotations = level_rotations([Place(170.0, 20.0), top, top, Place(-170.0, 30.0)], seconds: 10)
  expect rotations[0] == -170_000 and rotations[299] == -190_000
  expect rotations.all(rotation => -190_000 <= rotation <= -170_000)
}

test "a title that goes straight through the zenith is halfway round in a frame that falls on it" {
  from = each(0.0, 10.0, 90.0, 140.0)
  rotations = level_rotations([Place(from, 20.0), Place(from - 180.0, 30.0)], seconds: 10)
  expect (rotations[299] - rotations[0]).abs() == 180_000
  expect 89_000 <= (rotations[161] - rotations[0]).abs() <= 91_000
}

// Paths that often start, end, pause or turn back at the zenith, whatever azimuth is typed for it.
type Corner = top(Azimuth) | lower(PlainPlace)
type Corners = List<Corner> where 2 <= it.size <= 5

fn places_of(corners: Corners) -> Places {
  corners.map(corner => match corner {
    :top(azimuth) => Place(azimuth, 90.0)
    :lower(place) => place
  })
}

// Away from the zenith, being level means following the azimuth. The zenith itself asks for
// nothing.
test "a level title turns no more than its azimuth does away from the zenith" (
  corners: Corners,
  pacing: Pacing,
  seconds: Seconds,
) {
  poses = Flight { places: places_of(corners), pacing, seconds, upright: :rim }.poses()
  azimuths = poses
    .filter(pose => angle_between(pose.direction, zenith) > 1e-8)
    .map(pose => sphere.azimuth_of(pose.direction))
  var called_for = 0.0, turned = 0.0, has_crossed = false
  for i in 1..azimuths.size {
    turn = ((azimuths[i] - azimuths[i - 1] + 180.0).floor_mod(360.0) - 180.0).abs()

    // To undo one crossing, the next may have to go the longer way round.
    called_for += if has_crossed and turn >= 140.0 { 360.0 - turn } else { turn }
    if turn >= 140.0 { has_crossed = true }
  }

  for i in 1..poses.size {
    turned += (poses[i].degrees() - poses[i - 1].degrees()).abs()
  }

  // Each frame's rotation is rounded to a thousandth of a degree.
  expect turned <= called_for + 0.001 * F64(poses.size)
  if azimuths.is_empty() { expect poses.all(pose => pose.rotation == 0) }
}

test "a level title that only goes up and down keeps its one rotation" (
  corners: Corners,
  degrees: i8,
  pacing: Pacing,
  seconds: Seconds,
) {
  places: Places = places_of(corners).map(it => if it.elevation > 89.9 {
    Place(it.azimuth, 90.0)
  } else {
    Place(F64(degrees), it.elevation)
  })

  level = if places.all(it => it.elevation == 90.0) { 0 } else { -Int(degrees) * 1000 }
  expect level_rotations(places, pacing: pacing, seconds: seconds).all(it => it == level)
}

test "the azimuth that's typed for the zenith makes no difference to the export" (
  corners: Corners,
  pacing: Pacing,
  upright: Upright,
) {
  typed = Flight { places: places_of(corners), seconds: 2, pacing, upright }
  plain: Places = typed.places.map(it => if it.elevation == 90.0 { Place(0.0, 90.0) } else { it })
  expect records.of(typed, samples.one_width)
    == records.of(Flight { ..typed, places: plain }, samples.one_width)
}

test "a title that stops is upright wherever the turn limit lets it be" (seed: u64) {
  set_time_limit(120s)
  expect_upright(generated_flight_with_stops(seed))
}

// Staying level takes a roll of 290°, and the limit allows 150° on the way there.
test "a title that arrives leaning goes on coming upright while it holds" {
  var places = copy samples.round_the_zenith(5, 30).places
  places[5].stop = timetable.Stop { hold: 10.0 }
  leans =
    Flight { places, seconds: 15, upright: :rim }.poses().map(it => model.lean(it, :rim).abs())
  expect leans[150] > 45.0 and leans[180].is_near(leans[150] - 30.0, 0.1) and leans[449] < 0.01
}

test "a level title that stops at the zenith is halfway round in the middle of its hold" {
  (flight, arrival, departure) =
    each((halting_overhead(24, 8.0), 275, 515), (halting_overhead(18, 2.0), 275, 335))
  expect flight.holds(Curve.through(flight.places)) == [Hold { point: 1, arrival, departure }]
  rotations = flight.poses().map(pose => pose.rotation)
  expect rotations[0] == 0 and rotations.last() == 180_000
  expect rotations[(arrival + departure) / 2] == 90_000
}

// Each move has 10 seconds, which leaves time for the slowest turn.
test "a turn is centered on a stay at the zenith, by any way there and with one stop or two" (
  degrees: i8,
  hold: u8,
  is_back: Bool,
  stops_twice: Bool,
  sketch: Sketch,
) {
  set_time_limit(120s)
  (from, tenths) = (F64(degrees), 1 + Int(hold) % 100)
  to = if is_back { from } else if from > 0.0 { from - 180.0 } else { from + 180.0 }
  first = stop_at(90.0, timetable.Tenths.units(tenths), cue: 10.0)
  stops: List<Place> = if stops_twice { [first, stop_at(90.0, 2.0)] } else { [first] }
  places = [Place(from, 20.0)] + stops + [Place(to, 40.0)]
  flight = Flight { ..sketch.flight(), places, seconds: 33, upright: :rim }
  (poses, holds) = (flight.poses(), flight.holds(Curve.through(places)))
  middle = (holds[0].arrival + holds[holds.size - 1].departure) / 2
  turn = poses[poses.size - 1].degrees() - poses[0].degrees()
  expect turn.abs().is_near(if is_back { 0.0 } else { 180.0 }, 0.01)

  step = F64(flight.turn_rate) / F64(flight.frame_rate)
  expect poses[middle].degrees().is_near(poses[0].degrees() + turn / 2.0, step + 0.01)
}

test "a level title that holds at the zenith at either end of its path doesn't turn" {
  (low, top, held) = (Place(40.0, 20.0), Place(0.0, 90.0), stop_at(90.0, 3.0))
  places: Places = each<List<Place>>([low, held], [held, low], [low, held, top], [top, held, low])
  expect level_rotations(places, pacing: each(Pacing.all)) == List.filled(360, -40_000)
}
