import ./examples { Example }
import ./flight { Flight }
import ./model
import ./pacing { Pacing }
import ./samples {
  PlainPlace, Sketch, along_the_rim, generated_show, generated_flight_with_stops, halting_overhead,
  round_the_rim, round_the_zenith, to_the_side,
}
import ./sphere { Place }

fn notice_of(flight: Flight) -> Notice? { notice(flight.poses(), flight.upright) }

// At the front, upright is a rotation of 0.
fn at_the_front(rotations: [Int]) -> Notice? {
  notice(rotations.map(rotation => Pose { direction: sphere.front, rotation }), :rim)
}

test at_the_front {
  []                    => none
  [15_000, -15_000]     => none
  [0, 15_001]           => Notice { degrees: 15, frame: 1 }
  [20_000, -20_499, 0]  => Notice { degrees: 20, frame: 1 }
  [20_500, 0]           => Notice { degrees: 21, frame: 0 }
  [360_000, -710_000]   => none
  [170_000, 180_000]    => Notice { degrees: 180, frame: 1 }
  [170_000, 200_000, 0] => Notice { degrees: 170, frame: 0 }
}

test "at the zenith, a title can lean for an audience, but not from the rim" {
  sideways = [Pose { direction: sphere.zenith, rotation: 90_000 }]
  expect notice(sideways, :audience) == Notice { degrees: 90, frame: 0 }
  expect notice(sideways, :rim) is none
}

test "there's no notice of a title that the limit lets stay upright" {
  flight = each(
    round_the_rim(8, 30),
    round_the_rim(5, 30),
    round_the_rim(15, 10),
    along_the_rim,
    round_the_zenith(5, 90),
    round_the_zenith(15, 30),
    to_the_side,
    Example.sweep.show().flight,
  )
  expect notice_of(flight) is none
}

test "starting or ending at the zenith gives no notice" (
  place: PlainPlace,
  pacing: Pacing,
  seconds: flight.Seconds,
) {
  top = Place(40.0, 90.0)
  for places in [[place, top], [top, place]] {
    expect notice_of(Flight { places, seconds, pacing, upright: :rim }) is none
  }
}

test "a level title is a quarter turn off as it passes straight overhead" {
  expect notice_of(Example.overhead.show().flight) == Notice { degrees: 90, frame: 280 }
}

// The program rounds upright to a thousandth of a degree.
fn expect_true_notice(flight: Flight) {
  leans = flight.poses().map(pose => {
    is_level = flight.upright == :rim and pose.direction.xy().length() < 1e-9
    if is_level { 0.0 } else { model.lean(pose, flight.upright).abs() }
  })

  greatest = leans.max() else panic("a show has frames")
  if notice_of(flight) is some(given) {
    expect greatest > 14.999 and F64(given.degrees).is_near(greatest, 0.501)
    expect leans[given.frame].is_near(greatest, 0.002)
  } else {
    expect greatest < 15.001
  }
}

test "a path that outruns the limit gets a notice" {
  flight = each(round_the_rim(5, 10), round_the_zenith(5, 30))
  expect notice_of(flight) is not none
  expect_true_notice(flight)
}

test "on any path, the notice says what the model sees" (sketch: Sketch) {
  set_time_limit(120s)
  expect_true_notice(sketch.flight())
}

test "on a path that often crosses the zenith or meets the rim, the notice says what the model sees" (
  seed: u64,
) {
  set_time_limit(120s)
  expect_true_notice(generated_show(seed, max_seconds: 12).flight)
}

test "for a title that stops, the notice says what the model sees" (seed: u64) {
  set_time_limit(120s)
  expect_true_notice(generated_flight_with_stops(seed))
}

test "a level title that stops at the zenith leans only if its turn outlasts the hold" {
  expect notice_of(halting_overhead(24, 8.0)) is none
  expect notice_of(halting_overhead(18, 2.0))?.degrees == 59
}
