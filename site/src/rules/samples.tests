// Shows for the tests to share, both fixed and generated, and the usual ways of flying them.
import random { Rng }
import ./comfort { Track }
import ./examples { Example }
import ./flight { Flight, FrameRate, Places, Seconds, TurnRate }
import ./pacing { Pacing }
import ./show { Limits, Show }
import ./sphere { Azimuth, Elevation, Place }
import ./theater { Theater }
import ./timetable { Stop, Tenths, Time }
import ./title { Title }
import ./upright { Upright }

// A title that's 41° by 10° climbs the center line for 80°, ending just past the zenith. The
// figures that tests expect of it came from a separate calculation in plain trigonometry.
pub const climb = Show {
  title: Title { words: "ABCDE", width: 41 },
  flight: Flight { places: [Place(0.0, 20.0), Place(180.0, 80.0)], seconds: 8 },
  theater: Theater { rows: 3, seats_per_row: 3 },
  limits: Limits { speed: 12, range: 60 },
}

// It ends where it starts, so the last point is drawn on top of the first.
pub const circuit =
  climb.with_places([Place(0.0, 20.0), Place(90.0, 40.0), Place(180.0, 40.0), Place(0.0, 20.0)])

pub const one_width = Title { words: "ANDROMEDA", width: 48 }

// The starting theater, where any angle up to 120° is in range.
pub fn in_starting_theater(flight: Flight) -> Show {
  Show { title: Title { words: "ANDROMEDA", width: 48 }, flight, limits: Limits { range: 120 } }
}

// A wide title rises close to one end of the front row, which sees it fastest between its middle
// and its end.
pub fn voyage(azimuth: Azimuth) -> Show {
  Show {
    ..in_starting_theater(Flight {
      places: [Place(azimuth, 5.0), Place(azimuth, 40.0)],
      seconds: 5,
    }),
    title: Title { words: "A Voyage to the Edge", width: 90 },
  }
}

// A level title doubles back at the zenith. A short show cuts that turn off, and a long one makes
// all of it, so the title is within 20°/s only from 8 to 17 seconds.
pub const hairpin = Show {
  title: Title { words: "ANDROMEDA", width: 48 },
  flight: Flight {
    places: [Place(-110.0, 89.0), Place(-120.0, 80.0), Place(-40.0, 90.0), Place(-140.0, 74.0)],
    seconds: 4,
    frame_rate: 24,
    upright: :rim,
    turn_rate: 90,
  },
  theater: Theater { rows: 3, seats_per_row: 3 },
  limits: Limits { speed: 20 },
}

pub fn round_the_rim(seconds: Seconds, turn_rate: TurnRate) -> Flight {
  Flight { ..Example.orbit.show().flight, seconds, turn_rate }
}

// A level title goes 300° round the zenith, and only 15° from it, so nearly all of that is roll.
pub fn round_the_zenith(seconds: Seconds, turn_rate: TurnRate) -> Flight {
  places = List.filled_by(6, i => Place(F64(i) * 60.0 - 150.0, 75.0))
  Flight { places, seconds, upright: :rim, turn_rate }
}

// A level title races along the rim itself, which takes no roll at all.
pub const along_the_rim = Flight {
  places: [Place(-150.0, 0.0), Place(-50.0, 0.0), Place(50.0, 0.0), Place(150.0, 0.0)],
  seconds: 2,
  frame_rate: 24,
  upright: :rim,
  turn_rate: 10,
}

pub const overhead = Flight { places: [Place(0.0, 30.0), Place(180.0, 30.0)], seconds: 20 }

// This one is upright for an audience, and has to roll to stay so.
pub const to_the_side = Flight { places: [Place(0.0, 0.0), Place(120.0, 0.0)], seconds: 5 }

// A stop on the center line.
pub fn stop_at(elevation: Elevation, hold: Time, cue: Time? = none) -> Place {
  Place { azimuth: 0.0, elevation, stop: Stop { hold, cue } }
}

pub const plain_rise: Places = [Place(0.0, 10.0), Place(0.0, 40.0), Place(0.0, 60.0)]

pub fn the_rise(hold: Time = 4.0, cue: Time? = none) -> Places {
  [Place(0.0, 10.0), stop_at(40.0, hold, cue: cue), Place(0.0, 60.0)]
}

pub const cued_rise = Show {
  title: Title { words: "ANDROMEDA", width: 48 },
  flight: Flight { places: the_rise(cue: 3.0) },
}

// This takes 20 seconds.
pub const three_stops: Places = [
  Place(0.0, 0.0),
  stop_at(10.0, 1.0),
  stop_at(40.0, 2.0, cue: 9.0),
  stop_at(50.0, 1.5),
  Place(0.0, 80.0),
]

// "Straight overhead", with a hold at the zenith.
pub fn halting_overhead(seconds: Seconds, hold: Time) -> Flight {
  plain = Example.overhead.show().flight
  Flight { ..plain, places: [plain.places[0], stop_at(90.0, hold), plain.places[2]], seconds }
}

pub type PlainPlace = Place where it.stop is none

// Any flight that has no stops. A generated `Flight` is seldom long, since its stops have to fit.
pub data Sketch {
  angles: List<(Azimuth, Elevation)> where 2 <= it.size <= flight.max_places,
  seconds: Seconds,
  frame_rate: FrameRate,
  pacing: Pacing,
  upright: Upright,
  turn_rate: TurnRate,
}

pub fn Sketch.flight(self) -> Flight {
  Sketch { angles, seconds, frame_rate, pacing, upright, turn_rate } = self
  places: Places = angles.map(((azimuth, elevation)) => Place(azimuth, elevation))
  Flight { places, seconds, frame_rate, pacing, upright, turn_rate }
}

// A show that's small enough to try every part of every frame from every seat. Its path may go
// anywhere, or keep within a few degrees of the zenith, where a title turns the most.
pub fn generated_show(seed: u64, max_seconds: Seconds = 3) -> Show {
  var chance = random.new(seed)
  lowest = [0, 0, 60, 85][chance.below(4)]
  rates: [FrameRate; 3] = [24, 30, 60]
  Show {
    title: Title { words: "Milky Way, at first light", width: chance.between(10, 24) },
    flight: Flight {
      places: List.filled_by(chance.between(2, 4), _ => generated_place(edit chance, lowest)),
      seconds: chance.between(2, max_seconds),
      frame_rate: rates[chance.below(3)],
      pacing: Pacing.all[chance.below(2)],
      upright: Upright.all[chance.below(2)],
      turn_rate: chance.between(10, 90),
    },
    theater: Theater {
      diameter: chance.between(8, 30),
      tilt: chance.between(0, 30),
      recline: chance.between(10, 50),
      rows: chance.between(3, 4),
      seats_per_row: chance.between(3, 5),
    },
    limits: Limits { speed: chance.between(2, 60), range: chance.between(20, 120) },
  }
}

// The same show, but its title grows or shrinks.
pub fn with_growth(design: Show, seed: u64) -> Show {
  var chance = random.new(seed)
  Show { ..design, title: Title { ..design.title, end_width: chance.between(10, 30) } }
}

fn generated_place(edit chance: Rng, lowest: Int) -> Place {
  elevation = if chance.chance(0.2) {
    [lowest, 90][chance.below(2)]
  } else {
    chance.between(lowest, 90)
  }

  Place(F64(chance.between(-180, 180)), F64(elevation))
}

pub fn generated_azimuth(edit chance: Rng) -> F64 { F64(chance.between(-1800, 1800)) / 10.0 }

// A place on the great circle through the zenith and `azimuth`, on one side of it or the other.
pub fn on_line(azimuth: F64, is_beyond: Bool, elevation: F64) -> Place {
  around = azimuth + if is_beyond { 180.0 } else { 0.0 }
  Place(sphere.tenths((around + 180.0).floor_mod(360.0) - 180.0), elevation)
}

// Tries some holds and cues, and keeps those that fit. Many are as far as they can go, which leaves
// a move just its one second.
pub fn with_stops(plain: Flight, seed: u64) -> Flight {
  var chance = random.new(seed), places = copy plain.places
  for _ in 0..chance.between(1, 2 * places.size) {
    point = chance.below(places.size)
    Place { azimuth, elevation, stop } = places[point]
    hold = stop?.hold else Tenths.units(chance.between(1, 20))
    is_cued = 0 < point < places.size - 1 and chance.chance(0.4)
    choices = List
      .filled_by(plain.seconds * 10, i => {
        time = Tenths.units(i + 1)
        if is_cued { Stop { hold, cue: time } } else { Stop { hold: time, cue: stop?.cue } }
      })
      .filter(choice => {
        tried = places[..point] + [Place { azimuth, elevation, stop: choice }] + places[point + 1..]
        timetable.misfit(tried, plain.seconds) is none
      })

    if choices.is_empty() { continue }
    (last, short) = (choices.size - 1, min(choices.size, 30))
    picks = [0, last, chance.below(choices.size), chance.below(short), chance.below(short)]
    places[point].stop = choices[picks[chance.below(picks.size)]]
  }

  Flight { ..plain, places }
}

// Up to 8 points, of which some coincide, and with stops.
pub fn generated_flight_with_stops(seed: u64) -> Flight {
  var chance = random.new(seed), places = List<Place>()
  plain = generated_show(seed, max_seconds: 20).flight
  for place in plain.places { places.grow_by(chance.between(1, 2), place) }
  with_stops(Flight { ..plain, places }, seed)
}

pub fn track_of(design: Show) -> Track {
  Track(design.title.patches(design.flight.poses()), design.flight.frame_rate)
}

// The rotation in each frame of a title that's level with the rim.
pub fn level_rotations(
  places: Places,
  pacing: Pacing = :steady,
  seconds: Seconds = 12,
) -> List<Int> {
  Flight { places, pacing, seconds, upright: :rim }.poses().map(pose => pose.rotation)
}
