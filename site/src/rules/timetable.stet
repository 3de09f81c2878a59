// Holds and cues, and the timetable that they make.
//
// A point that holds is a stop, and stops cut the path into moves. The start, the cues and the end
// are fixed times. Times here are whole tenths of a second, as they're typed, so the rules are
// exact.
import ./flight { FrameRate, Seconds }
import ./sphere { Place }

part proofs/timetable

pub type Tenths = Decimal(1)
pub type Time = Tenths where 0.0 <= it <= 60.0

// `hold` is how long the title stays, and `cue` is when it arrives.
pub data Stop { hold: Time, cue: Time? = none } where hold > 0.0

const one_second = 10

// There's too little time from one fixed time to the next. Both are given by their points.
pub data Misfit { from: Size, to: Size, needed: Tenths }

// When the title has to arrive at a point, if that's fixed.
spec fn due(places: [Place], seconds: Int, point: Int) -> Int? {
  require 0 <= point < places.size

  if point == 0 { return 0 }
  if point == places.size - 1 {
    return seconds * 10 - (places[point].stop?.hold.units else 0)
  }

  places[point].stop?.cue?.units
}

// The holds at these points, and a second for the move that follows each.
spec fn stopping_time(places: [Place]) -> Int {
  places.sum(place => if place.stop is some(stop) { stop.hold.units + 10 } else { 0 })
}

// Between any two fixed times, there's time for the holds, and for a second of each move.
pub spec fn fits(places: [Place], seconds: Int) -> Bool {
  every to in 1..places.size {
    every from in 0..to {
      if due(places, seconds, from) is some(start) and due(places, seconds, to) is some(end) {
        first_move = if places[from].stop is none { 10 } else { 0 }
        end - start >= first_move + stopping_time(places[from..to])
      }
    }
  }
}

// Returns none if every move can have a second.
pub fn misfit(places: [Place], seconds: Seconds) -> Misfit? {
  require places.size >= 2
  claim (result is none) == fits(places, seconds)

  proof fitting_is_growing(places, seconds)
  var from = 0, spare = 0
  for to in 1..places.size {
    invariant from < to and spare_time(places, seconds, from) == spare
    invariant grows_until(places, seconds, to)
    invariant every i in 0..to {
      if spare_time(places, seconds, i) is some(earlier) { earlier <= spare }
    }

    spare_by_then = spare_time(places, seconds, to) else continue
    if spare_by_then < spare {
      needed = least_time(places, to) - least_time(places, from)
      last_hold = if to == places.size - 1 { hold_of(places[to]) } else { 0 }
      return Misfit { from, to, needed: Tenths.units(needed + last_hold) }
    }

    from = to
    spare = spare_by_then
  }

  none
}

// The title is at `point` in the frames from `arrival` to `departure`, with both included.
pub data Hold { point: Size, arrival: Size, departure: Size }

pub spec fn keeps_time(hold: Hold, places: [Place], seconds: Int, rate: Int) -> Bool {
  (arrival, departure, last_frame) = (hold.arrival, hold.departure, seconds * rate - 1)
  end = if hold.point == places.size - 1 { seconds * rate } else { departure }
  hold.point < places.size
    and places[hold.point].stop is some(stop)
    // It arrives within half a frame of its cue, and stays for its hold, to within a frame.
    and (if stop.cue is some(cue) { (arrival * 10 - cue.units * rate).abs() <= 5 })
    and arrival < departure
    and ((end - arrival) * 10 - stop.hold.units * rate).abs() < 10
    // A hold at an end starts or ends the show, and any other leaves time for a move.
    and (if hold.point == 0 { arrival == 0 } else { arrival >= rate })
    and (if hold.point == places.size - 1 {
      departure == last_frame
    } else {
      last_frame - departure >= rate - 1
    })
}

// Each stop's hold, in order. `lengths` are those of the legs from point to point, in any one unit.
pub fn holds(places: [Place], lengths: [Size], seconds: Seconds, rate: FrameRate) -> List<Hold> {
  proved require places.size >= 2 and lengths.size == places.size - 1 and fits(places, seconds)
  proved require places[0].cue() is none and places[places.size - 1].cue() is none
  claim result.map(it => it.point)
    == range_list(0, places.size).filter(i => places[i].stop is not none)
  claim every hold in result { keeps_time(hold, places, seconds, rate) }

  // However the times round, no move is squeezed into a jump.
  claim every later in 0..result.size {
    every earlier in 0..later {
      result[later].arrival - result[earlier].departure >= rate - 1
    }
  }

  proof fitting_is_growing(places, seconds)
  var found = List<Hold>()
  for point, place in places {
    invariant every hold in found {
      hold.point < point and is_timed(hold, places, lengths, seconds, rate)
    }

    invariant every later in 0..found.size {
      every earlier in 0..later { found[earlier].point < found[later].point }
    }

    if not place.is_stop() { continue }
    arrival = arrival_time(places, lengths, seconds, rate, point)
    found.push(Hold {
      point,
      arrival: nearest_frame(arrival, seconds, rate),
      departure: nearest_frame(arrival + hold_of(place) * rate, seconds, rate),
    })
  }

  prove every hold in found { keeps_time(hold, places, seconds, rate) } by {
    timed_hold_keeps_time(hold, places, lengths, seconds, rate)
  }

  prove every later in 0..found.size {
    every earlier in 0..later { found[later].arrival - found[earlier].departure >= rate - 1 }
  } by {
    timed_holds_are_apart(found[earlier], found[later], places, lengths, seconds, rate)
  }

  found
}

// `time` is in tenths of a frame. The show's end is its last frame.
fn nearest_frame(time: Int, seconds: Seconds, rate: FrameRate) -> Size {
  min((time + 5) / 10, seconds * rate - 1)
}

// When the title reaches a stop. It's in whole tenths of a frame, which is enough to tell exactly
// which frame is nearest.
fn arrival_time(
  places: [Place],
  lengths: [Size],
  seconds: Seconds,
  rate: FrameRate,
  point: Size,
) -> Int {
  proved require point < places.size and lengths.size == places.size - 1
  proved require grows_until(places, seconds, places.size)
  claim result == exact_arrival(places, lengths, seconds, rate, point)

  soonest = least_time(places, point) * rate
  if spare_time(places, seconds, point) is some(spare) { return soonest + spare * rate }

  (from, spare_before) = fixed_before(places, seconds, point)
  (to, spare_after) = fixed_after(places, seconds, point)
  rest = (spare_after - spare_before) * rate
  soonest + spare_before * rate + share(rest, places, lengths, from, point, to)
}

// What the moves before `point` get of the time that all those between `from` and `to` share.
fn share(time: Int, places: [Place], lengths: [Size], from: Size, point: Size, to: Size) -> Int {
  proved require time >= 0 and from < point < to < places.size and lengths.size == places.size - 1
  claim result == exact_share(time, places, lengths, from, point, to)

  whole = lengths[from..to].sum()
  if whole > 0 { return time * lengths[from..point].sum() / whole }
  time * (1 + stops_in(places[from + 1..point])) / (1 + stops_in(places[from + 1..to]))
}

// These two give the nearest point on that side whose arrival is fixed, with its spare time.
fn fixed_before(places: [Place], seconds: Seconds, point: Size) -> (Size, Int) {
  require 0 < point < places.size
  claim result.0 < point and spare_time(places, seconds, result.0) == result.1
  claim every i in result.0 + 1..point { spare_time(places, seconds, i) is none }

  for from in reverse 1..point {
    if spare_time(places, seconds, from) is some(spare) { return (from, spare) }
  }

  (0, 0)
}

fn fixed_after(places: [Place], seconds: Seconds, point: Size) -> (Size, Int) {
  require point < places.size - 1
  claim point < result.0 < places.size and spare_time(places, seconds, result.0) == result.1
  claim every i in point + 1..result.0 { spare_time(places, seconds, i) is none }

  last = places.size - 1
  for to in point + 1..last {
    if spare_time(places, seconds, to) is some(spare) { return (to, spare) }
  }

  (last, spare_time(places, seconds, last) else panic("the end is fixed"))
}

// If a point's arrival is fixed, this is how much time the moves before it have beyond their second
// each.
fn spare_time(places: [Place], seconds: Seconds, point: Size) -> Int? {
  if point == 0 { return 0 }
  arrival = if point == places.size - 1 {
    seconds * one_second - hold_of(places[point])
  } else {
    (try places[point].cue()).units
  }

  arrival - least_time(places, point)
}

// The soonest that the title could reach a stop, or the end of the path.
fn least_time(places: [Place], point: Size) -> Int {
  moves = if point == 0 { 0 } else { 1 + stops_in(places[1..point]) }
  places[..point].sum(hold_of) + one_second * moves
}

fn stops_in(places: [Place]) -> Size { places.count(place => place.is_stop()) }

fn hold_of(place: Place) -> Int { place.stop?.hold.units else 0 }
