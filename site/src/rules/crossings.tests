// A level title that crosses the zenith, and comes back.
import ./comfort { Track }
import ./examples { Example }
import ./flight { Flight, Places, Seconds }
import ./samples { stop_at }
import ./sphere { Place }

const low = Place(0.0, 20.0)
const top = Place(0.0, 90.0)

fn level(places: Places, seconds: Seconds) -> Flight { Flight { places, seconds, upright: :rim } }

fn rotations(places: Places, seconds: Seconds) -> List<Int> {
  level(places, seconds).poses().map(pose => pose.rotation)
}

test "a title that goes just past the zenith and straight back hardly turns" {
  past = Place(each(180.0, -180.0), 88.0)
  places: Places = each<List<Place>>([low, past, low], [low, top, past, top, low])
  turned = rotations(places, 8)
  expect turned[0] == 0 and turned[239] == 0 and turned.all(it => it.abs() <= 4000)

  design = Example.sweep.show()
  track = Track(design.title.patches(level(places, 8).poses()), 30)
  expect comfort.survey(track, design.theater, design.limits).count(it => it.speed.is_exceeded)
    <= 57
}

test "it's upright all through a hold at each end" {
  turned = rotations([stop_at(20.0, 3.0), Place(180.0, 88.0), stop_at(20.0, 3.0)], 14)
  expect (turned[..91] + turned[330..]).all(it => it == 0)
}

test "it ends as it began on another line too" {
  turned = rotations([Place(30.0, 20.0), Place(-150.0, 85.0), Place(30.0, 20.0)], 12)
  expect turned[0] == -30_000 and turned[359] == -30_000
}

test "with time to turn, it turns round and then turns back" {
  turned = rotations([low, Place(180.0, 60.0), low], 40)
  expect turned[0] == 0 and turned[600].abs() == 180_000 and turned[1199] == 0
}
