import random
import vectors { vec3 }
import ./flight { Flight, Places }
import ./model
import ./pose { Pose }
import ./samples { PlainPlace, Sketch, climb, generated_show, hairpin, track_of, with_growth }
import ./sphere { Place }
import ./title { Title }
import ./upright { Upright }

fn reports_on(design: Show) -> List<SeatReport> {
  survey(track_of(design), design.theater, design.limits)
}

test "the same climb is twice as fast from the front row as from the back" {
  reports = reports_on(climb)
  expect reports.map(it => it.speed.peak.round_to(3))
    == [14.264, 13.705, 14.264, 8.822, 8.971, 8.822, 7.059, 6.899, 7.059]
  expect reports.map(it => it.offset.peak.round_to(3))
    == [85.557, 82.301, 85.557, 67.038, 57.916, 67.038, 47.542, 32.002, 47.542]
  expect reports.filter(it => it.is_flagged()).map(it => it.seat.name()).join(" ")
    == "A1 A2 A3 B1 B3"
  expect reports[1].speed.spans() == [gauge.Span { first: 0, last: 37 }]
  expect reports[1].offset.spans() == [gauge.Span { first: 147, last: 239 }]
}

test "from the center of the dome, the speed is the path's length over its time" {
  expect track_of(climb)
    .speed(vec3(0.0, 0.0, 0.0), each(0, 1, 239))
    .is_near(80.0 * 30.0 / 239.0, 1e-6)
}

test "a title that spins on the spot is as fast as its corners" {
  poses = [0, 1000].map(rotation => Pose { direction: sphere.zenith, rotation })
  speed = Track(climb.title.patches(poses), 30).speed(vec3(0.0, 0.0, 0.0), 1)

  // A corner is 21.08° from the center, so it covers sin 21.08° of each degree that's turned.
  expect speed.is_near(10.79, 0.01)
}

test "a title on the right is out of range first for those on the left" {
  aside = Show { ..climb, flight: Flight { places: [Place(30.0, 30.0), Place(35.0, 30.0)] } }
  reports = reports_on(aside)
  expect reports[0].offset.is_exceeded and not reports[2].offset.is_exceeded
}

fn expect_true_figures(design: Show, frame: Size) {
  expect_true_step(design, design.flight.poses(), frame)
}

// Holds one frame's figures to the accuracy that README.md gives, by trying every part.
fn expect_true_step(design: Show, poses: [Pose], frame: Size) {
  track = Track(design.title.patches(poses)[frame - 1..frame + 1], design.flight.frame_rate)
  extents = model.extents(design.title, poses.size)
  frames = [frame - 1, frame].map(i => model.parts(design.title, poses[i], extents[i]))
  for report in survey(track, design.theater, design.limits) {
    model.figures(design, report.seat, frames, 1)
      .expect_close(report.speed.values[1], report.offset.values[1])
  }
}

test "a generated show's figures are true of every seat, in every frame" (seed: u64) {
  set_time_limit(120s)
  expect_true_show(generated_show(seed))
}

test "a growing or shrinking title's figures are true of every seat, in every frame" (seed: u64) {
  set_time_limit(120s)
  expect_true_show(with_growth(generated_show(seed, max_seconds: 2), seed))
}

fn expect_true_show(design: Show) {
  frames = model.parts_by_frame(design.title, design.flight.poses())
  for report in reports_on(design) {
    for frame in 0..frames.size {
      model.figures(design, report.seat, frames, frame)
        .expect_close(report.speed.values[frame], report.offset.values[frame])
    }
  }
}

// Nine seats take in the four corners, which are the nearest to the dome.
test "any show's figures are those of the fastest and furthest parts" (
  title: Title,
  sketch: Sketch,
  house: Theater,
  limits: Limits,
  at: u16,
) {
  set_time_limit(120s)
  theater = Theater { ..house, rows: 3, seats_per_row: 3 }
  design = Show { title, flight: sketch.flight(), theater, limits }
  expect_true_figures(design, 1 + Int(at) % (design.flight.frame_count() - 1))
}

// Generated shows seldom come this close to a seat, where the speed has its sharpest peak.
test "the figures hold for a title that passes low, close to the seats" (seed: u64) {
  set_time_limit(120s)
  var chance = random.new(seed)
  places =
    List.filled_by(3, _ => Place(chance.float() * 360.0 - 180.0, chance.float().powi(2) * 50.0))
  design = Show {
    title: Title { words: "I".repeat(chance.between(1, 40)), width: chance.between(10, 90) },
    flight: Flight { places, seconds: 2, upright: Upright.all[chance.below(2)], turn_rate: 90 },
    theater: Theater {
      diameter: chance.between(8, 30),
      tilt: chance.between(0, 30),
      recline: chance.between(10, 50),
      rows: 3,
      seats_per_row: 3,
    },
  }

  expect_true_figures(design, chance.between(1, 59))
}

// The title stays put or barely moves, so that its growth is most of its speed.
test "the figures hold for a title that grows or shrinks close to the seats" (seed: u64) {
  set_time_limit(120s)
  var chance = random.new(seed)
  start = Place(chance.float() * 300.0 - 150.0, chance.float().powi(2) * 50.0)
  drift = [0.0, 5.0, 30.0][chance.below(3)]
  design = Show {
    title: Title {
      words: "I".repeat(chance.between(1, 40)),
      width: chance.between(10, 90),
      end_width: chance.between(10, 90),
    },
    flight: Flight {
      places: [
        start,
        Place(
          start.azimuth + drift * (chance.float() * 2.0 - 1.0),
          start.elevation + drift * chance.float(),
        ),
      ],
      seconds: 2,
      frame_rate: 24,
      upright: Upright.all[chance.below(2)],
    },
    theater: Theater { diameter: chance.between(8, 30), rows: 3, seats_per_row: 3 },
  }

  expect_true_figures(design, chance.between(1, 47))
}

// Each edge goes out by half of 80° in 239 frames, and a corner goes up by 16/90 of that as well.
test "a title that grows or shrinks on the spot is as fast as its corners" {
  (width, end_width, smallest) = each((10, 90, 1), (90, 10, 239))
  still = Show {
    ..climb.with_places([Place(0.0, 40.0), Place(0.0, 40.0)]),
    title: Title { words: "ABCDE", width, end_width },
  }

  expect track_of(still)
    .speed(vec3(0.0, 0.0, 0.0), smallest)
    .is_near(40.0 * 30.0 / 239.0 * (16.0 / 90.0).hypot(1.0), 0.005)
}

// The sight lines of one frame and the next are then almost opposite.
test "the figures hold for a title that leaps right past a seat in one frame" {
  set_time_limit(120s)
  design = Show {
    title: Title { words: "IO", width: 60 },
    flight: Flight {
      places: List.filled_by(24, i => Place(F64((i * 160) % 360 - 180), 0.0)),
      seconds: 2,
      frame_rate: 24,
      upright: :rim,
    },
    theater: Theater { diameter: 30, rows: 3, seats_per_row: 3 },
  }

  expect_true_figures(design, each(1..12))
}

// A search found that this leap past seat A1 is 3% out, unless the grid is finer for a leap.
test "the figures hold for the hardest leap that's known" {
  design = Show {
    ..climb,
    title: Title { words: "IO", width: 29 },
    theater: Theater { ..climb.theater, diameter: 30 },
  }

  expect_true_step(
    design,
    [
      Pose { direction: sphere.direction(7.4, 0.0), rotation: -66_700 },
      Pose { direction: sphere.direction(-106.2, 1.0), rotation: -63_000 },
    ],
    1,
  )
}

test "the figures hold for the tiny first step of a slow, eased title" {
  places: Places = [Place(-40.0, 10.0), Place(-40.0, 11.0)]
  expect_true_figures(Show { ..climb, flight: Flight { places, seconds: 60, pacing: :eased } }, 1)
}

test "a title that stays put has no speed at all" (place: PlainPlace) {
  still = Show { ..climb, flight: Flight { places: [place, place], seconds: 2 } }
  expect reports_on(still).all(it => it.speed.peak == 0.0)
}

expect gentle_seconds(climb) == 10
expect gentle_seconds(Show { ..climb, limits: Limits { speed: 15 } }) == 8

test "slowing down finds no duration for a path that's too long" {
  flight = Flight { places: [Place(0.0, 0.0), Place(180.0, 0.0)] }
  expect gentle_seconds(Show { ..climb, flight, limits: Limits { speed: 2 } }) is none
}

// The greatest speed that the plan's reports give any seat, if the show lasts this long.
fn top_speed(design: Show, seconds: Seconds) -> F64 {
  reports = reports_on(Show { ..design, flight: Flight { ..design.flight, seconds } })
  reports.map(it => it.speed.peak).max() else panic("a theater has seats")
}

test "a duration is found though the longest is too fast" {
  expect top_speed(hairpin, 7) > 20.0 and top_speed(hairpin, max_seconds) > 20.0
  expect gentle_seconds(hairpin) == 8
}

test "slowing down never shortens a show" {
  expect gentle_seconds(Show { ..hairpin, flight: Flight { ..hairpin.flight, seconds: 30 } })
    is none
}

// Each limit that one duration only just meets, or only just misses, is tried.
test "slowing down gives the first duration that flags no seat for speed, if there is one" (
  seed: u64,
) {
  set_time_limit(120s)
  expect_first_gentle(generated_show(seed, max_seconds: 20))
}

// A longer show also gives the title longer to grow in.
test "slowing down gives the first gentle duration for a title that grows or shrinks" {
  set_time_limit(120s)
  seed = u64(each(0..10))
  expect_first_gentle(with_growth(generated_show(seed, max_seconds: 20), seed))
}

fn expect_first_gentle(given: Show) {
  design = Show {
    ..given,
    flight: Flight { ..given.flight, frame_rate: 24 },
    theater: Theater { ..given.theater, rows: 3, seats_per_row: 3 },
  }

  first = design.flight.seconds
  tops = List.filled_by(max_seconds + 1 - first, i => top_speed(design, first + i))
  for speed in Set.of(
    tops.flat_map(top => [top.floor(), top.ceil()].map(it => it.to_int_clamped(2, 60)))
  ) {
    expected = tops.find_where(top => top <= F64(speed)).map(i => first + i)
    expect gentle_seconds(Show { ..design, limits: Limits { speed } }) == expected
  }
}
