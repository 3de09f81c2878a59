// The lemmas that show that a timetable which fits leaves each move its second.
//
// Each arrival is the soonest that's possible, plus the spare time that's been used so far. Holds
// and cues fit just when that spare time never has to shrink.
part of timetable

spec fn grows_until(places: [Place], seconds: Seconds, end: Int) -> Bool {
  require end <= places.size

  every to in 1..end {
    every from in 0..to {
      if spare_time(places, seconds, from) is some(before)
          and spare_time(places, seconds, to) is some(after) {
        before <= after
      }
    }
  }
}

proof fn least_time_adds_up(places: [Place], from: Size, to: Size) {
  require from < to < places.size and (from == 0 or places[from].stop is not none)

  spec first_move = if places[from].stop is none { 10 } else { 0 }
  claim least_time(places, to) - least_time(places, from)
    == first_move + stopping_time(places[from..to])
  claim least_time(places, to) - least_time(places, from) >= hold_of(places[from]) + 10

  if from + 1 < to { least_time_adds_up(places, from, to - 1) }
}

proof fn fitting_is_growing(places: [Place], seconds: Seconds) {
  claim fits(places, seconds) == grows_until(places, seconds, places.size)

  prove every to in 1..places.size {
    every from in 0..to {
      if from == 0 or places[from].stop is not none {
        least_time(places, to) - least_time(places, from)
          == (if places[from].stop is none { 10 } else { 0 }) + stopping_time(places[from..to])
      }
    }
  } by {
    least_time_adds_up(places, from, to)
  }
}

// These two are `arrival_time` and `share`, with no limit on the size of their numbers.
spec fn exact_arrival(
  places: [Place],
  lengths: [Size],
  seconds: Seconds,
  rate: Int,
  point: Size,
) -> Int {
  require point < places.size and lengths.size == places.size - 1

  soonest = least_time(places, point) * rate
  if spare_time(places, seconds, point) is some(spare) { return soonest + spare * rate }
  (from, before) = fixed_before(places, seconds, point)
  (to, after) = fixed_after(places, seconds, point)
  soonest + before * rate + exact_share((after - before) * rate, places, lengths, from, point, to)
}

spec fn exact_share(
  time: Int,
  places: [Place],
  lengths: [Size],
  from: Int,
  point: Int,
  to: Int,
) -> Int {
  require 0 <= from < point < to < places.size and lengths.size == places.size - 1

  whole = lengths[from..to].sum()
  if whole > 0 { return time * lengths[from..point].sum() / whole }
  time * (1 + stops_in(places[from + 1..point])) / (1 + stops_in(places[from + 1..to]))
}

proof fn shares_grow(
  time: Int,
  places: [Place],
  lengths: [Size],
  from: Int,
  a: Int,
  b: Int,
  to: Int,
) {
  require time >= 0 and 0 <= from < a <= b < to < places.size and lengths.size == places.size - 1
  claim 0
    <= exact_share(time, places, lengths, from, a, to)
    <= exact_share(time, places, lengths, from, b, to)
    <= time
}

// From the start or a stop, there's time for its hold and a second's move before any later arrival.
proof fn arrivals_are_apart(
  places: [Place],
  lengths: [Size],
  seconds: Seconds,
  rate: FrameRate,
  a: Size,
  b: Size,
) {
  require a < b < places.size and lengths.size == places.size - 1
  require grows_until(places, seconds, places.size) and (a == 0 or places[a].stop is not none)
  claim exact_arrival(places, lengths, seconds, rate, b)
      - exact_arrival(places, lengths, seconds, rate, a)
    >= (hold_of(places[a]) + 10) * rate

  least_time_adds_up(places, a, b)
  if spare_time(places, seconds, a) is none {
    (from, before) = fixed_before(places, seconds, a)
    (to, after) = fixed_after(places, seconds, a)
    shares_grow((after - before) * rate, places, lengths, from, a, if b < to { b } else { a }, to)
  }

  if spare_time(places, seconds, b) is none {
    (from, before) = fixed_before(places, seconds, b)
    (to, after) = fixed_after(places, seconds, b)
    shares_grow((after - before) * rate, places, lengths, from, b, b, to)
  }
}

spec fn is_timed(
  hold: Hold,
  places: [Place],
  lengths: [Size],
  seconds: Seconds,
  rate: FrameRate,
) -> Bool {
  require lengths.size == places.size - 1

  hold.point < places.size and places[hold.point].stop is some(stop) and {
    time = exact_arrival(places, lengths, seconds, rate, hold.point)
    hold.arrival == min((time + 5) / 10, seconds * rate - 1)
      and hold.departure == min((time + stop.hold.units * rate + 5) / 10, seconds * rate - 1)
  }
}

proof fn timed_hold_keeps_time(
  hold: Hold,
  places: [Place],
  lengths: [Size],
  seconds: Seconds,
  rate: FrameRate,
) {
  require places.size >= 2
    and lengths.size == places.size - 1
    and grows_until(places, seconds, places.size)
  require places[0].cue() is none and places[places.size - 1].cue() is none
  require is_timed(hold, places, lengths, seconds, rate)
  claim keeps_time(hold, places, seconds, rate)

  last = places.size - 1
  if hold.point > 0 {
    arrivals_are_apart(places, lengths, seconds, rate, 0, hold.point)
  }

  if hold.point < last {
    arrivals_are_apart(places, lengths, seconds, rate, hold.point, last)
  }
}

proof fn timed_holds_are_apart(
  a: Hold,
  b: Hold,
  places: [Place],
  lengths: [Size],
  seconds: Seconds,
  rate: FrameRate,
) {
  require lengths.size == places.size - 1 and grows_until(places, seconds, places.size)
  require is_timed(a, places, lengths, seconds, rate)
    and is_timed(b, places, lengths, seconds, rate)
  require a.point < b.point
  claim b.arrival - a.departure >= rate - 1

  last = places.size - 1
  arrivals_are_apart(places, lengths, seconds, rate, a.point, b.point)
  arrivals_are_apart(places, lengths, seconds, rate, 0, b.point)
  arrivals_are_apart(places, lengths, seconds, rate, a.point, last)
}
