import json
import random
import ./curve { Curve }
import ./flight { Flight }
import ./model
import ./samples { generated_flight_with_stops, stop_at, the_rise, three_stops }

test misfit {
  the_rise(cue: 3.0), 12                      => none
  the_rise(cue: 1.0), 12                      => none
  the_rise(cue: 7.0), 12                      => none
  the_rise(hold: 8.0, cue: 3.0), 12           => none
  the_rise(cue: 3.0), 8                       => none
  the_rise(cue: 0.9), 12                      => Misfit { from: 0, to: 1, needed: 1.0 }
  the_rise(cue: 7.1), 12                      => Misfit { from: 1, to: 2, needed: 5.0 }
  the_rise(hold: 8.1, cue: 3.0), 12           => Misfit { from: 1, to: 2, needed: 9.1 }
  the_rise(cue: 3.0), 7                       => Misfit { from: 1, to: 2, needed: 5.0 }
  the_rise(), 5                               => Misfit { from: 0, to: 2, needed: 6.0 }
  three_stops, 14                             => Misfit { from: 2, to: 4, needed: 5.5 }
  [stop_at(10.0, 2.0), stop_at(52.0, 3.0)], 6 => none
  [stop_at(10.0, 2.1), stop_at(52.0, 3.0)], 6 => Misfit { from: 0, to: 1, needed: 6.1 }
}

// The times are coarse, so that many are right at the edge, and the cues may be out of order.
test "holds and cues fit just when the model says so" (seed: u64) {
  var chance = random.new(seed)
  places = List.filled_by(chance.between(2, 6), i => {
    (hold, cue) = (chance.between(1, 4) * 5, (i * 4 + chance.below(6)) * 5 - chance.below(2))
    match chance.below(3) {
      0 => Place(0.0, 0.0)
      1 if i > 0 => stop_at(0.0, Tenths.units(hold), cue: Tenths.units(cue))
      else => stop_at(0.0, Tenths.units(hold))
    }
  })

  for seconds in 2..=20 {
    expect (misfit(places, seconds) is none) == model.fits(places, seconds)
  }
}

test "a saved flight is read back with its holds and cues" (flight: Flight) {
  expect json.decode<Flight>(json.encode(flight)) == flight
}

test "a saved flight isn't read if it doesn't fit, or has a cue at an end or a stop with no hold" {
  (from, to) = each(
    (`"seconds":12`, `"seconds":7`),
    (`"hold":4.0`, `"hold":0`),
    (`"hold":4.0`, `"hold":-1`),
    (`"cue":3.0`, `"cue":3.05`),
    (`"elevation":10`, `"elevation":10,"stop":{"hold":1,"cue":0}`),
    (`"elevation":60`, `"elevation":60,"stop":{"hold":1,"cue":11}`),
  )
  text = json.encode(Flight { places: the_rise(cue: 3.0) })
  expect text.contains(from) and json.try_decode<Flight>(text.replace(from, to)) is none
}

fn held_frames(flight: Flight) -> List<(Int, Int)> {
  flight.holds(Curve.through(flight.places)).map(it => (it.arrival, it.departure))
}

test held_frames {
  Flight { places: the_rise() }                         => [(138, 258)]
  Flight { places: the_rise(), pacing: :eased }         => [(138, 258)]
  Flight { places: the_rise(), seconds: 15 }            => [(192, 312)]
  Flight { places: the_rise(cue: 3.0) }                 => [(90, 210)]
  Flight { places: the_rise(cue: 3.0), seconds: 20 }    => [(90, 210)]
  Flight { places: the_rise(cue: 3.1), frame_rate: 24 } => [(74, 170)]
  Flight { places: three_stops, seconds: 20 }           => [(75, 105), (270, 330), (401, 446)]
}

expect held_frames(Flight { places: [stop_at(10.0, 2.0), stop_at(52.0, 3.0)], seconds: 10 })
  == [(0, 60), (210, 299)]

test "moves that have no length share the time equally, unless another has some" {
  (here, stop) = (Place(37.3, 21.9), Stop { hold: 1.0 })
  still = [here, here, Place { ..here, stop }, Place { ..here, stop }]
  expect held_frames(Flight { places: still + [here], seconds: 11 }) == [(90, 120), (210, 240)]
  expect held_frames(Flight { places: still + [Place(0.0, 0.0)], seconds: 11 })
    == [(30, 60), (90, 120)]
}

// The title arrives at 4.65 seconds, which is frame 139.5.
test "a hold that falls halfway between frames keeps its length" {
  places = [Place(0.0, 10.0), stop_at(40.0, 2.7), Place(0.0, 70.0)]
  expect held_frames(Flight { places }) == [(140, 221)]
}

test "each arrival and departure is in the frame that's nearest the model's time" (seed: u64) {
  set_time_limit(120s)
  flight = generated_flight_with_stops(seed)
  (places, curve) = (flight.places, Curve.through(flight.places))
  distances = List.filled_by(places.size, point => curve.distance_to(point))
  stops = model.visits(places, distances, flight.seconds).filter(it => places[it.point].is_stop())
  given = flight.holds(curve)
  expect given.map(it => it.point) == stops.map(it => it.point)

  (rate, last) = (F64(flight.frame_rate), F64(flight.frame_count() - 1))
  for i, stop in stops {
    expect F64(given[i].arrival).is_near(stop.arrival * rate, 0.501)
    expect F64(given[i].departure).is_near(min(stop.departure * rate, last), 0.501)
  }
}
