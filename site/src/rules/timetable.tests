import json
import random
import ./flight { Flight }
import ./model
import ./samples { stop_at, the_rise, three_stops }

test misfit {
  the_rise(cue: 3.0), 12                      => none
  the_rise(cue: 1.0), 12                      => none
  the_rise(cue: 7.0), 12                      => none
  the_rise(hold: 8.0, cue: 3.0), 12           => none
  the_rise(cue: 3.0), 8                       => none
  the_rise(cue: 0.9), 12                      => Misfit { from: 0, to: 1, needed: 1.0 }
  the_rise(cue: 7.1), 12                      => Misfit { from: 1, to: 2, needed: 5.0 }
  the_rise(hold: 8.1, cue: 3.0), 12           => Misfit { from: 1, to: 2, needed: 9.1 }
  the_rise(cue: 3.0), 7                       => Misfit { from: 1, to: 2, needed: 5.0 }
  the_rise(), 5                               => Misfit { from: 0, to: 2, needed: 6.0 }
  three_stops, 14                             => Misfit { from: 2, to: 4, needed: 5.5 }
  [stop_at(10.0, 2.0), stop_at(52.0, 3.0)], 6 => none
  [stop_at(10.0, 2.1), stop_at(52.0, 3.0)], 6 => Misfit { from: 0, to: 1, needed: 6.1 }
}

// The times are coarse, so that many are right at the edge, and the cues may be out of order.
test "holds and cues fit just when the model says so" (seed: u64) {
  var chance = random.new(seed)
  places = List.filled_by(chance.between(2, 6), i => {
    (hold, cue) = (chance.between(1, 4) * 5, (i * 4 + chance.below(6)) * 5 - chance.below(2))
    match chance.below(3) {
      0 => Place(0.0, 0.0)
      1 if i > 0 => stop_at(0.0, Tenths.units(hold), cue: Tenths.units(cue))
      else => stop_at(0.0, Tenths.units(hold))
    }
  })

  for seconds in 2..=20 {
    expect (misfit(places, seconds) is none) == model.fits(places, seconds)
  }
}

test "a saved flight is read back with its holds and cues" (flight: Flight) {
  expect json.decode<Flight>(json.encode(flight)) == flight
}

test "one that doesn't fit isn't read, nor is one with a cue at an end or with no hold" {
  (from, to) = each(
    (`"seconds":12`, `"seconds":7`),
    (`"hold":4.0`, `"hold":0`),
    (`"hold":4.0`, `"hold":-1`),
    (`"cue":3.0`, `"cue":3.05`),
    (`"elevation":10`, `"elevation":10,"stop":{"hold":1,"cue":0}`),
    (`"elevation":60`, `"elevation":60,"stop":{"hold":1,"cue":11}`),
  )
  text = json.encode(Flight { places: the_rise(cue: 3.0) })
  expect text.contains(from) and json.try_decode<Flight>(text.replace(from, to)) is none
}
