import random
import ./comfort
import ./examples { Example }
import ./flight { Places, Seconds }
import ./model
import ./pacing { Pacing }
import ./records
import ./samples {
  PlainPlace, Sketch, generated_azimuth, generated_show, halting_overhead, level_rotations, on_line,
  overhead, stop_at, track_of, with_stops,
}
import ./show { Show }
import ./sphere { Azimuth }
import ./timetable { Stop }

const low = Place(0.0, 20.0)
const top = Place(0.0, 90.0)

expect fill_gaps([]) == []
expect fill_gaps([none, none]) == [0, 0]
expect fill_gaps([none, none, 40, 50, none]) == [40, 40, 40, 50, 50]
expect fill_gaps([-40, none, none, -40]) == [-40, -40, -40, -40]
expect fill_gaps([90_000, none, -90_000]) == [90_000, 0, -90_000]
expect fill_gaps([170_000, none, -170_000]) == [170_000, 170_000, -170_000]

expect unwrap([170_000, -175_000, -160_000]) == [170_000, 185_000, 200_000]
expect unwrap([-179_000, 179_000, -179_000]) == [-179_000, -181_000, -179_000]
expect unwrap([]) == []

fn pose_at(place: Place, upright: Upright) -> Pose {
  Flight { places: [place, place], seconds: 2, upright }.poses()[0]
}

test "a title at the front is upright, and reads to the right" {
  pose = pose_at(Place(0.0, 0.0), each(Upright.audience, Upright.rim))
  expect pose.rotation == 0
  expect angle_between(pose.up(), zenith) < 1e-6
  expect angle_between(pose.right(), sphere.right) < 1e-6
}

test "a title that's level with the rim has its top toward the middle of the frame" {
  expect pose_at(Place(90.0, 25.0), :rim).rotation == -90_000
  expect pose_at(Place(-135.0, 60.0), :rim).rotation == 135_000
  expect angle_between(pose_at(Place(90.0, 0.0), :rim).up(), zenith) < 1e-6
}

// A dome that's tilted by 20° has the room's horizon through these two places.
expect pose_at(Place(90.0, 0.0), :audience).rotation == -70_000
expect pose_at(Place(-90.0, 0.0), :audience).rotation == 70_000

test "a title that stays put is upright, anywhere on the dome" (
  place: PlainPlace,
  upright: Upright,
) {
  if upright == :rim and place.elevation > 89.999 { return }  // Every rotation is level there.
  expect model.lean(pose_at(place, upright), upright).abs() <= 0.001
}

test "for an audience facing front, a title sails straight overhead without turning" {
  expect overhead.poses().all(pose => pose.rotation == 0)
}

test "a title that's level with the rim turns round slowly, and is halfway at the zenith" {
  poses = Flight { ..overhead, upright: :rim }.poses()
  expect poses[0].rotation == 0
  expect poses[300].degrees().abs().is_near(90.0, 1.0)
  expect poses[599].rotation.abs() == 180_000
}

test "a title that rises to the zenith keeps the rotation that it arrives with" {
  end = each(Place(40.0, 89.9), Place(40.0, 90.0), Place(-135.0, 90.0))
  expect level_rotations([Place(40.0, 20.0), end], pacing: each(Pacing.all))
    == List.filled(360, -40_000)
}

test "a title that drops from the zenith already has the rotation that it leaves with" {
  expect level_rotations([Place(0.0, 90.0), Place(90.0, 30.0)], pacing: each(Pacing.all))
    == List.filled(360, -90_000)
}

// In 10 seconds, frame 161 is exactly at the zenith, after 70° of the 130°.
test "a frame that falls on the zenith doesn't send the title the long way round" {
  rotations = level_rotations([Place(170.0, 20.0), top, top, Place(-170.0, 30.0)], seconds: 10)
  expect rotations[0] == -170_000 and rotations[299] == -190_000
  expect rotations.all(rotation => -190_000 <= rotation <= -170_000)
}

test "a title that goes straight through the zenith is halfway round in a frame that falls on it" {
  from = each(0.0, 10.0, 90.0, 140.0)
  rotations = level_rotations([Place(from, 20.0), Place(from - 180.0, 30.0)], seconds: 10)
  expect (rotations[299] - rotations[0]).abs() == 180_000
  expect 89_000 <= (rotations[161] - rotations[0]).abs() <= 91_000
}

// Paths that often start, end, pause or turn back at the zenith, whatever azimuth is typed for it.
type Corner = top(Azimuth) | lower(PlainPlace)
type Corners = List<Corner> where 2 <= it.size <= 5

fn places_of(corners: Corners) -> Places {
  corners.map(corner => match corner {
    :top(azimuth) => Place(azimuth, 90.0)
    :lower(place) => place
  })
}

// Away from the zenith, being level means following the azimuth. The zenith itself asks for
// nothing.
test "a level title turns no more than its azimuth does away from the zenith" (
  corners: Corners,
  pacing: Pacing,
  seconds: Seconds,
) {
  poses = Flight { places: places_of(corners), pacing, seconds, upright: :rim }.poses()
  azimuths = poses
    .filter(pose => angle_between(pose.direction, zenith) > 1e-8)
    .map(pose => sphere.azimuth_of(pose.direction))
  var called_for = 0.0, turned = 0.0, has_crossed = false
  for i in 1..azimuths.size {
    turn = ((azimuths[i] - azimuths[i - 1] + 180.0).floor_mod(360.0) - 180.0).abs()

    // To undo one crossing, the next may have to go the longer way round.
    called_for += if has_crossed and turn >= 140.0 { 360.0 - turn } else { turn }
    if turn >= 140.0 { has_crossed = true }
  }

  for i in 1..poses.size {
    turned += (poses[i].degrees() - poses[i - 1].degrees()).abs()
  }

  // Each frame's rotation is rounded to a thousandth of a degree.
  expect turned <= called_for + 0.001 * F64(poses.size)
  if azimuths.is_empty() { expect poses.all(pose => pose.rotation == 0) }
}

test "a level title that only goes up and down keeps its one rotation" (
  corners: Corners,
  degrees: i8,
  pacing: Pacing,
  seconds: Seconds,
) {
  places: Places = places_of(corners).map(it => if it.elevation > 89.9 {
    Place(it.azimuth, 90.0)
  } else {
    Place(F64(degrees), it.elevation)
  })

  level = if places.all(it => it.elevation == 90.0) { 0 } else { -Int(degrees) * 1000 }
  expect level_rotations(places, pacing: pacing, seconds: seconds).all(it => it == level)
}

test "the azimuth that's typed for the zenith makes no difference to the export" (
  corners: Corners,
  pacing: Pacing,
  upright: Upright,
) {
  typed = Flight { places: places_of(corners), seconds: 2, pacing, upright }
  plain: Places = typed.places.map(it => if it.elevation == 90.0 { Place(0.0, 90.0) } else { it })
  expect records.of(typed, samples.one_width)
    == records.of(Flight { ..typed, places: plain }, samples.one_width)
}

test "a level title that stops at the zenith is halfway round in the middle of its hold" {
  (flight, arrival, departure) =
    each((halting_overhead(24, 8.0), 275, 515), (halting_overhead(18, 2.0), 275, 335))
  expect flight.holds(Curve.through(flight.places)) == [Hold { point: 1, arrival, departure }]
  rotations = flight.poses().map(pose => pose.rotation)
  expect rotations[0] == 0 and rotations.last() == 180_000
  expect rotations[(arrival + departure) / 2] == 90_000
}

// Each move has 10 seconds, which leaves time for the slowest turn.
test "a turn is centered on a stay at the zenith, by any way there and with one stop or two" (
  degrees: i8,
  hold: u8,
  is_back: Bool,
  stops_twice: Bool,
  sketch: Sketch,
) {
  set_time_limit(120s)
  (from, tenths) = (F64(degrees), 1 + Int(hold) % 100)
  to = if is_back { from } else if from > 0.0 { from - 180.0 } else { from + 180.0 }
  first = stop_at(90.0, timetable.Tenths.units(tenths), cue: 10.0)
  stops: List<Place> = if stops_twice { [first, stop_at(90.0, 2.0)] } else { [first] }
  places = [Place(from, 20.0)] + stops + [Place(to, 40.0)]
  flight = Flight { ..sketch.flight(), places, seconds: 33, upright: :rim }
  (poses, holds) = (flight.poses(), flight.holds(Curve.through(places)))
  middle = (holds[0].arrival + holds[holds.size - 1].departure) / 2
  turn = poses[poses.size - 1].degrees() - poses[0].degrees()
  expect turn.abs().is_near(if is_back { 0.0 } else { 180.0 }, 0.01)

  step = F64(flight.turn_rate) / F64(flight.frame_rate)
  expect poses[middle].degrees().is_near(poses[0].degrees() + turn / 2.0, step + 0.01)
}

test "a level title that holds at the zenith at either end of its path doesn't turn" {
  (side, held) = (Place(40.0, 20.0), stop_at(90.0, 3.0))
  places: Places =
    each<List<Place>>([side, held], [held, side], [side, held, top], [top, held, side])
  expect level_rotations(places, pacing: each(Pacing.all)) == List.filled(360, -40_000)
}

test "a title that goes just past the zenith and straight back hardly turns" {
  past = Place(each(180.0, -180.0), 88.0)
  places: Places = each<List<Place>>([low, past, low], [low, top, past, top, low])
  turned = level_rotations(places, seconds: 8)
  expect turned[0] == 0 and turned[239] == 0 and turned.all(it => it.abs() <= 4000)

  design = Show { ..Example.sweep.show(), flight: Flight { places, seconds: 8, upright: :rim } }
  reports = comfort.survey(track_of(design), design.theater, design.limits)
  expect reports.count(it => it.speed.is_exceeded) <= 57
}

test "a title that goes just past the zenith and back is upright all through a hold at each end" {
  turned =
    level_rotations([stop_at(20.0, 3.0), Place(180.0, 88.0), stop_at(20.0, 3.0)], seconds: 14)
  expect (turned[..91] + turned[330..]).all(it => it == 0)
}

test "a title that goes just past the zenith and back, off the center line, ends as it began" {
  turned = level_rotations([Place(30.0, 20.0), Place(-150.0, 85.0), Place(30.0, 20.0)], seconds: 12)
  expect turned[0] == -30_000 and turned[359] == -30_000
}

test "a title that crosses the zenith and comes back, with time to turn, turns round and back" {
  turned = level_rotations([low, Place(180.0, 60.0), low], seconds: 40)
  expect turned[0] == 0 and turned[600].abs() == 180_000 and turned[1199] == 0
}

// The holds at its ends leave time for any turn. The stops between make the way back unlike the way
// out, and can make either of them very fast.
fn unhurried(places: Places, seed: u64) -> Flight {
  var stopping = copy places
  stopping[0].stop = Stop { hold: 20.0 }
  stopping[places.size - 1].stop = Stop { hold: 20.0 }
  plain = Flight { ..generated_show(seed).flight, places, seconds: 10, turn_rate: 90 }
  for i, place in with_stops(plain, seed).places[1..places.size - 1] {
    stopping[i + 1].stop = place.stop.map(it => Stop { ..it, cue: it.cue.map(cue => cue + 20.0) })
  }

  Flight { ..plain, places: stopping, seconds: 50 }
}

// The line can be straight or curved, and go through the zenith, just beside it or round it.
test "a title that goes out and back along any line ends with the rotation that it began with" (
  seed: u64,
  upright: Upright,
) {
  set_time_limit(120s)
  var chance = random.new(seed)
  azimuth = generated_azimuth(edit chance)
  var out: List<Place> = [Place(azimuth, F64(chance.between(0, 89)))]
  for _ in 0..chance.between(1, 5) {
    elevation = [90.0, 89.9, 89.0, F64(chance.between(0, 89))][min(chance.below(6), 3)]
    bend = [0.0, 0.0, 0.1, -3.0, generated_azimuth(edit chance)][chance.below(5)]
    out.push(on_line(azimuth + bend, chance.chance(0.5), elevation))
  }

  poses = Flight { ..unhurried(out + out.reversed()[1..], seed), upright }.poses()
  expect poses[poses.size - 1].rotation == poses[0].rotation
}

test "going to and fro over the zenith, however often and however far, takes just one half turn" (
  seed: u64,
) {
  set_time_limit(120s)
  var chance = random.new(seed)
  azimuth = generated_azimuth(edit chance)
  var places = List<Place>()
  for _ in 0..chance.between(3, 6) {
    if chance.chance(0.3) and not places.is_empty() { places.push(top) }
    places.push(on_line(azimuth, chance.chance(0.5), F64(chance.between(0, 88))))
  }

  turned = Flight { ..unhurried(places, seed), upright: :rim }.poses().map(pose => pose.rotation)
  expect turned.all(it => (it - turned[0]).abs() <= 180_000)
  if places[places.size - 1].azimuth == places[0].azimuth { expect turned.last() == turned[0] }
}

// A hand wanders by a few degrees, so the way back isn't quite the way out.
test "a path that's drawn through the zenith and back undoes its turn" (seed: u64) {
  set_time_limit(120s)
  var chance = random.new(seed)
  azimuth = generated_azimuth(edit chance)
  places = [30, 60, 90, 120, 150, 120, 90, 60, 30].map(along => {
    on_line(azimuth + F64(chance.between(-5, 5)), along > 90, F64(min(along, 180 - along)))
  })

  poses = Flight { ..unhurried(places, seed), upright: :rim }.poses()
  expect (poses[poses.size - 1].rotation - poses[0].rotation).abs() <= 10_000
}

test "a title takes the short way at a corner on the zenith, and a whole turn for a lap" {
  pinwheel: Places = [low, top, Place(90.0, 20.0), Place(180.0, 20.0), top, Place(-90.0, 20.0)]
  expect level_rotations(pinwheel, seconds: 60).last() == -270_000
  expect level_rotations([Place(1.0, 20.0), Place(180.0, 88.0), Place(-1.0, 20.0)], seconds: 60)
      .last()
    == -359_000
}

test "a bend of 39° at the zenith is a crossing, and one of 41° is a corner" {
  (beyond, end, last) = each((141.0, -78.0, 78_000), (139.0, -82.0, -278_000))
  turned = level_rotations([low, top, Place(beyond, 20.0), top, Place(end, 20.0)], seconds: 60)
  expect turned[0] == 0 and turned.last() == last
}
