// Holds and cues, and the timetable that they make.
//
// A point that holds is a stop, and stops cut the path into moves. The start, the cues and the end
// are fixed times. Times here are whole tenths of a second, as they're typed, so the rules are
// exact.
import ./flight { FrameRate, Seconds }
import ./sphere { Place }

pub type Tenths = Decimal(1)
pub type Time = Tenths where 0.0 <= it <= 60.0, "Use a time from 0 to 60 seconds."

// `hold` is how long the title stays, and `cue` is when it arrives.
pub data Stop { hold: Time, cue: Time? = none } where hold > 0.0

const one_second = 10

// There's too little time from one fixed time to the next. Both are given by their points.
pub data Misfit { from: Size, to: Size, needed: Tenths }

// Returns none if every move can have a second.
pub fn misfit(places: [Place], seconds: Seconds) -> Misfit? {
  var from = 0, spare = 0
  for to in 1..places.size {
    spare_by_then = spare_time(places, seconds, to) else continue
    if spare_by_then < spare {
      needed = least_time(places, to) - least_time(places, from)
      last_hold = if to == places.size - 1 { hold_of(places[to]) } else { 0 }
      return Misfit { from, to, needed: Tenths.units(needed + last_hold) }
    }

    from = to
    spare = spare_by_then
  }

  none
}

// The title is at `point` in the frames from `arrival` to `departure`, with both included.
pub data Hold { point: Size, arrival: Size, departure: Size }

// Each stop's hold, in order. `lengths` are those of the legs from point to point, in any one unit.
pub fn holds(places: [Place], lengths: [Size], seconds: Seconds, rate: FrameRate) -> List<Hold> {
  var found = List<Hold>()
  for point, place in places {
    if not place.is_stop() { continue }
    arrival = arrival_time(places, lengths, seconds, rate, point)
    found.push(Hold {
      point,
      arrival: nearest_frame(arrival, seconds, rate),
      departure: nearest_frame(arrival + hold_of(place) * rate, seconds, rate),
    })
  }

  found
}

// `time` is in tenths of a frame. The show's end is its last frame.
fn nearest_frame(time: Int, seconds: Seconds, rate: FrameRate) -> Size {
  min((time + 5) / 10, seconds * rate - 1)
}

// When the title reaches a stop. It's in whole tenths of a frame, which is enough to tell exactly
// which frame is nearest.
fn arrival_time(
  places: [Place],
  lengths: [Size],
  seconds: Seconds,
  rate: FrameRate,
  point: Size,
) -> Int {
  soonest = least_time(places, point) * rate
  if spare_time(places, seconds, point) is some(spare) { return soonest + spare * rate }

  (from, spare_before) = fixed_before(places, seconds, point)
  (to, spare_after) = fixed_after(places, seconds, point)
  (part, whole) = if lengths[from..to].sum() > 0 {
    (lengths[from..point].sum(), lengths[from..to].sum())
  } else {
    earlier = moves_before(places, from)
    (moves_before(places, point) - earlier, moves_before(places, to) - earlier)
  }

  soonest + spare_before * rate + (spare_after - spare_before) * rate * part / whole
}

// These two give the nearest point on that side whose arrival is fixed, with its spare time.
fn fixed_before(places: [Place], seconds: Seconds, point: Size) -> (Size, Int) {
  for from in reverse 0..point {
    if spare_time(places, seconds, from) is some(spare) { return (from, spare) }
  }

  panic("the start is fixed")
}

fn fixed_after(places: [Place], seconds: Seconds, point: Size) -> (Size, Int) {
  for to in point + 1..places.size {
    if spare_time(places, seconds, to) is some(spare) { return (to, spare) }
  }

  panic("the end is fixed")
}

// If a point's arrival is fixed, this is how much time the moves before it have beyond their second
// each.
fn spare_time(places: [Place], seconds: Seconds, point: Size) -> Int? {
  if point == 0 { return 0 }
  arrival = if point == places.size - 1 {
    seconds * one_second - hold_of(places[point])
  } else {
    (try places[point].cue()).units
  }

  arrival - least_time(places, point)
}

// The soonest that the title could reach a stop, or the end of the path.
fn least_time(places: [Place], point: Size) -> Int {
  places[..point].sum(hold_of) + one_second * moves_before(places, point)
}

fn moves_before(places: [Place], point: Size) -> Size {
  if point == 0 { 0 } else { 1 + places[1..point].count(place => place.is_stop()) }
}

fn hold_of(place: Place) -> Int { place.stop?.hold.units else 0 }
