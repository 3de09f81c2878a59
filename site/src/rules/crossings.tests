// Which way round a level title turns as it crosses the zenith.
import random
import ./comfort
import ./examples { Example }
import ./flight { Flight, Places, Upright }
import ./samples {
  generated_azimuth, generated_show, level_rotations, on_line, stop_at, track_of, with_stops,
}
import ./show { Show }
import ./sphere { Place }
import ./timetable { Stop }

const low = Place(0.0, 20.0)
const top = Place(0.0, 90.0)

test "a title that goes just past the zenith and straight back hardly turns" {
  past = Place(each(180.0, -180.0), 88.0)
  places: Places = each<List<Place>>([low, past, low], [low, top, past, top, low])
  turned = level_rotations(places, seconds: 8)
  expect turned[0] == 0 and turned[239] == 0 and turned.all(it => it.abs() <= 4000)

  design = Show { ..Example.sweep.show(), flight: Flight { places, seconds: 8, upright: :rim } }
  reports = comfort.survey(track_of(design), design.theater, design.limits)
  expect reports.count(it => it.speed.is_exceeded) <= 57
}

test "a title that goes just past the zenith and back is upright all through a hold at each end" {
  turned =
    level_rotations([stop_at(20.0, 3.0), Place(180.0, 88.0), stop_at(20.0, 3.0)], seconds: 14)
  expect (turned[..91] + turned[330..]).all(it => it == 0)
}

test "a title that goes just past the zenith and back, off the center line, ends as it began" {
  turned = level_rotations([Place(30.0, 20.0), Place(-150.0, 85.0), Place(30.0, 20.0)], seconds: 12)
  expect turned[0] == -30_000 and turned[359] == -30_000
}

test "a title that crosses the zenith and comes back, with time to turn, turns round and back" {
  turned = level_rotations([low, Place(180.0, 60.0), low], seconds: 40)
  expect turned[0] == 0 and turned[600].abs() == 180_000 and turned[1199] == 0
}

// The holds at its ends leave time for any turn. The stops between make the way back unlike the way
// out, and can make either of them very fast.
fn unhurried(places: Places, seed: u64) -> Flight {
  var stopping = copy places
  stopping[0].stop = Stop { hold: 20.0 }
  stopping[places.size - 1].stop = Stop { hold: 20.0 }
  plain = Flight { ..generated_show(seed).flight, places, seconds: 10, turn_rate: 90 }
  for i, place in with_stops(plain, seed).places[1..places.size - 1] {
    stopping[i + 1].stop = place.stop.map(it => Stop { ..it, cue: it.cue.map(cue => cue + 20.0) })
  }

  Flight { ..plain, places: stopping, seconds: 50 }
}

// The line can be straight or curved, and go through the zenith, just beside it or round it.
test "a title that goes out and back along any line ends with the rotation that it began with" (
  seed: u64,
  upright: Upright,
) {
  set_time_limit(120s)
  var chance = random.new(seed)
  azimuth = generated_azimuth(edit chance)
  var out: List<Place> = [Place(azimuth, F64(chance.between(0, 89)))]
  for _ in 0..chance.between(1, 5) {
    elevation = [90.0, 89.9, 89.0, F64(chance.between(0, 89))][min(chance.below(6), 3)]
    bend = [0.0, 0.0, 0.1, -3.0, generated_azimuth(edit chance)][chance.below(5)]
    out.push(on_line(azimuth + bend, chance.chance(0.5), elevation))
  }

  poses = Flight { ..unhurried(out + out.reversed()[1..], seed), upright }.poses()
  expect poses[poses.size - 1].rotation == poses[0].rotation
}

test "going to and fro over the zenith, however often and however far, takes just one half turn" (
  seed: u64,
) {
  set_time_limit(120s)
  var chance = random.new(seed)
  azimuth = generated_azimuth(edit chance)
  var places = List<Place>()
  for _ in 0..chance.between(3, 6) {
    if chance.chance(0.3) and not places.is_empty() { places.push(top) }
    places.push(on_line(azimuth, chance.chance(0.5), F64(chance.between(0, 88))))
  }

  turned = Flight { ..unhurried(places, seed), upright: :rim }.poses().map(pose => pose.rotation)
  expect turned.all(it => (it - turned[0]).abs() <= 180_000)
  if places[places.size - 1].azimuth == places[0].azimuth { expect turned.last() == turned[0] }
}

// A hand wanders by a few degrees, so the way back isn't quite the way out.
test "a path that's drawn through the zenith and back undoes its turn" (seed: u64) {
  set_time_limit(120s)
  var chance = random.new(seed)
  azimuth = generated_azimuth(edit chance)
  places = [30, 60, 90, 120, 150, 120, 90, 60, 30].map(along => {
    on_line(azimuth + F64(chance.between(-5, 5)), along > 90, F64(min(along, 180 - along)))
  })

  poses = Flight { ..unhurried(places, seed), upright: :rim }.poses()
  expect (poses[poses.size - 1].rotation - poses[0].rotation).abs() <= 10_000
}

test "a title takes the short way at a corner on the zenith, and a whole turn for a lap" {
  pinwheel: Places = [low, top, Place(90.0, 20.0), Place(180.0, 20.0), top, Place(-90.0, 20.0)]
  expect level_rotations(pinwheel, seconds: 60).last() == -270_000
  expect level_rotations([Place(1.0, 20.0), Place(180.0, 88.0), Place(-1.0, 20.0)], seconds: 60)
      .last()
    == -359_000
}

test "a bend of 39° at the zenith is a crossing, and one of 41° is a corner" {
  (beyond, end, last) = each((141.0, -78.0, 78_000), (139.0, -82.0, -278_000))
  turned = level_rotations([low, top, Place(beyond, 20.0), top, Place(end, 20.0)], seconds: 60)
  expect turned[0] == 0 and turned.last() == last
}
