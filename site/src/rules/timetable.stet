// Holds and cues, and the timetable that they make.
//
// A point that holds is a stop, and stops cut the path into moves. The start, the cues and the end
// are fixed times. Times here are whole tenths of a second, as they're typed, so the rules are
// exact.
import ./flight { Seconds }
import ./sphere { Place }

pub type Tenths = Decimal(1)
pub type Time = Tenths where 0.0 <= it <= 60.0, "Use a time from 0 to 60 seconds."

// `hold` is how long the title stays, and `cue` is when it arrives.
pub data Stop { hold: Time, cue: Time? = none } where hold > 0.0

const one_second = 10

// There's too little time from one fixed time to the next. Both are given by their points.
pub data Misfit { from: Size, to: Size, needed: Tenths }

// Returns none if every move can have a second.
pub fn misfit(places: [Place], seconds: Seconds) -> Misfit? {
  var from = 0, spare = 0
  for to in 1..places.size {
    spare_by_then = spare_time(places, seconds, to) else continue
    if spare_by_then < spare {
      needed = least_time(places, to) - least_time(places, from)
      last_hold = if to == places.size - 1 { hold_of(places[to]) } else { 0 }
      return Misfit { from, to, needed: Tenths.units(needed + last_hold) }
    }

    from = to
    spare = spare_by_then
  }

  none
}

// If a point's arrival is fixed, this is how much time the moves before it have beyond their second
// each.
fn spare_time(places: [Place], seconds: Seconds, point: Size) -> Int? {
  if point == 0 { return 0 }
  arrival = if point == places.size - 1 {
    seconds * one_second - hold_of(places[point])
  } else {
    (try places[point].cue()).units
  }

  arrival - least_time(places, point)
}

// The soonest that the title could reach a stop, or the end of the path.
fn least_time(places: [Place], point: Size) -> Int {
  places[..point].sum(hold_of) + one_second * moves_before(places, point)
}

fn moves_before(places: [Place], point: Size) -> Size {
  if point == 0 { 0 } else { 1 + places[1..point].count(place => place.is_stop()) }
}

fn hold_of(place: Place) -> Int { place.stop?.hold.units else 0 }
