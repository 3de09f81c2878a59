import ./flight { Flight }
import ./model
import ./samples { Sketch, stop_at, three_stops, with_stops }

test "a stop that becomes an end loses its cue, and holds from the start or until the end" {
  shorter = without_place(three_stops, 0) else panic("there are five")
  expect shorter == three_stops[1..]
  places = without_place(shorter, 0) else panic("there are four")
  expect places == [stop_at(40.0, 2.0)] + three_stops[3..]
  first = Flight { places, seconds: 20 }.holds(Curve.through(places))[0]
  expect (first.arrival, first.departure) == (0, 60)
  expect without_place(three_stops[..4], 3) == three_stops[..2] + [stop_at(40.0, 2.0)]
}

// So the page never has to refuse either of them.
test "adding or removing any point leaves a show that fits" (sketch: Sketch, seed: u64) {
  set_time_limit(120s)
  Flight { places, seconds, .. } = with_stops(sketch.flight(), seed)
  for index in 0..places.size {
    if without_place(places, index) is some(shorter) { expect model.fits(shorter, seconds) }
    if index > 0 and with_place(places, index, Place(0.0, 0.0)) is some(longer) {
      expect model.fits(longer, seconds)
    }
  }
}

expect split_leg(three_stops, 1).map(places => places.map(it => it.stop))
  == [none, three_stops[1].stop, none, three_stops[2].stop, three_stops[3].stop, none]
