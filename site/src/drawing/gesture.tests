import random
import vectors { vec2 }
import ../rules/samples { stop_at, the_rise }
import ../rules/theater { Seat, Theater }
import ./lens { following, resting }

// In the fisheye, a degree is 2.4 units, so these are drawn at (96, 240) and (384, 240).
const across: Places = [Place(-90.0, 30.0), Place(90.0, 30.0)]

fn dragged(tool: Tool, places: Places, spots: [(F64, F64)]) -> Places? {
  var gesture = try Gesture.begin(tool, :fisheye, places, vec2(spots[0].0, spots[0].1), 10.0)
  for (x, y) in spots[1..] { gesture.move_to(vec2(x, y)) }
  gesture.places
}

test "a point that's caught by its edge moves as far as the pointer does" {
  expect dragged(:reshape, across, [(389.0, 240.0), (245.0, 360.0)])
    == [Place(-90.0, 30.0), Place(0.0, 40.0)]
}

test "dragging the line adds a point between its neighbors" {
  expect dragged(:reshape, across, [(240.0, 240.0), (240.0, 288.0)])
    == [across[0], Place(0.0, 70.0), across[1]]
}

expect dragged(:reshape, across, [(240.0, 251.0)]) is none

test "a full path can't be bent further, and a shortest one can't lose a point" {
  full: Places = List.filled(23, across[0]) + [across[1]]
  expect dragged(:reshape, full, [(240.0, 240.0)]) is none
  expect reshaping.without_place(across, 0) is none
}

test "sliding moves every point by the same turn of the sphere" {
  expect dragged(:slide, across, [(240.0, 240.0), (100.0, 90.0), (264.0, 240.0)])
    == [Place(-90.0, 40.0), Place(90.0, 20.0)]
}

test "a stroke becomes evenly spaced points, and a slip changes nothing" {
  expect dragged(:draw, across, [(240.0, 432.0), (240.0, 430.0), (240.0, 312.0)])
    == [Place(0.0, 10.0), Place(0.0, 35.0), Place(0.0, 60.0)]
  expect dragged(:draw, across, [(240.0, 432.0), (240.0, 430.0)]) == across
}

// The rise's points are drawn at y = 432, 360 and 312.
test "a hold and a cue stay with their point in any drag, until a new path is drawn" {
  (cued, stop) = (the_rise(cue: 3.0), stop_at(40.0, 4.0, cue: 3.0))
  expect dragged(:reshape, cued, [(240.0, 360.0), (360.0, 240.0)])
    == [cued[0], Place { ..stop, azimuth: 90.0 }, cued[2]]
  expect dragged(:reshape, cued, [(240.0, 396.0), (240.0, 408.0)])
    == [cued[0], Place(0.0, 20.0), stop, cued[2]]
  expect dragged(:slide, cued, [(240.0, 360.0), (240.0, 336.0)])
    == [Place(0.0, 20.0), Place { ..stop, elevation: 50.0 }, Place(0.0, 70.0)]
  expect dragged(:draw, cued, [(240.0, 432.0), (240.0, 312.0)])
    == [Place(0.0, 10.0), Place(0.0, 35.0), Place(0.0, 60.0)]
  expect dragged(:draw, cued, [(240.0, 432.0), (240.0, 430.0)]) == cued
}

test "any drag leaves a path" (
  tool: Tool,
  places: Places,
  first: (u8, u8),
  moves: List<(i16, i16)>,
) {
  spots = [(F64(first.0), F64(first.1))] + moves.map(((x, y)) => (F64(x), F64(y)))
  expect dragged(tool, places, spots) is not none or tool == :reshape
}

// A hand can't be trusted to within this many units of a picture.
const unsteadiness = 4.0

fn lenses(house: Theater, row: u8, column: u8) -> List<Lens> {
  (eye, gaze) = (house.eye(house.nearest_seat(Int(row), Int(column))), house.gaze())
  [Lens.fisheye, resting(eye, gaze), following(eye, gaze, sphere.zenith)]
}

fn beside(spot: Spot, distance: F64, turn: u8) -> Spot {
  spot + vec2(F64(turn).cos(), F64(turn).sin()) * distance
}

fn stroke(tool: Tool, through: Lens, places: Places, from: Spot, to: Spot) -> Places {
  var gesture = Gesture.begin(tool, through, places, from, 10.0) else panic("it's on a point")
  gesture.move_to(to)
  gesture.places
}

test "what's aimed at the zenith is exactly there, and what's aimed beside it isn't" (
  house: Theater,
  seat: (u8, u8),
  miss: u8,
  turn: u8,
) {
  for through in lenses(house, seat.0, seat.1) {
    (low, top) = (through.project(across[0].direction()), through.project(sphere.zenith))
    aimed = beside(top, unsteadiness * F64(miss) / 255.0, turn)
    expect stroke(:reshape, through, across, low, aimed)[0].elevation == 90.0
    expect stroke(:draw, through, across, aimed, low)[0].elevation == 90.0
    expect stroke(:draw, through, across, low, aimed).last()?.elevation == 90.0

    aside = beside(top, 2.0 * unsteadiness, turn)
    dropped = stroke(:reshape, through, across, low, aside)[0]
    expect (through.project(dropped.direction()) - aside).length() < 1.0
  }
}

// Draws straight from corner to corner in the fisheye, with a move for each of `moves` on the way.
fn drawn(corners: [Place], moves: Size) -> Places {
  spots = corners.map(place => Lens.fisheye.project(place.direction()))
  along = List.filled_by((spots.size - 1) * moves, i => {
    (from, to) = (spots[i / moves], spots[i / moves + 1])
    from + (to - from) * (F64(i % moves + 1) / F64(moves))
  })

  dragged(:draw, across, ([spots[0]] + along).map(it => (it.x, it.y))) else panic("it's a stroke")
}

test "a stroke through the zenith, round a corner there, or there and back has a point on it" {
  (from, to) = each(
    (Place(0.0, 36.0), Place(180.0, 35.0)),
    (Place(0.0, 36.0), Place(90.0, 34.0)),
    (Place(0.0, 20.0), Place(0.0, 20.0)),
  )
  places = drawn([from, Place(0.0, 90.0), to], each(1, 40))
  expect places.filter(it => it.elevation > 88.0) == [Place(0.0, 90.0)]
  expect places[0] == from and places.last() == to
}

// Some moves end near the zenith, and some leap over it. A long stroke has more of those than a
// path has room for.
test "any stroke that comes near the zenith has a point on it, and none has one just beside it" (
  house: Theater,
  seat: (u8, u8),
  seed: u64,
) {
  set_time_limit(120s)
  var chance = random.new(seed)
  through = lenses(house, seat.0, seat.1)[chance.below(3)]
  top = through.project(sphere.zenith)
  var spots: List<Spot> = [beside(top, 150.0, u8(chance.below(256)))]
  for _ in 0..[1, 3, 8, 40][chance.below(4)] {
    aim = beside(top, 9.0 * chance.float(), u8(chance.below(256)))
    spots.push(match chance.below(3) {
      0 => aim
      1 => aim + (aim - spots[spots.size - 1]) * chance.float()
      else => beside(top, 200.0 * chance.float(), u8(chance.below(256)))
    })
  }

  var gesture = Gesture.begin(:draw, through, across, spots[0], 10.0) else panic("a pen can start")
  var comes_near = false
  for i in 1..spots.size {
    gesture.move_to(spots[i])
    comes_near = comes_near or any step in 0..=500 {
      (spots[i - 1] + (spots[i] - spots[i - 1]) * (F64(step) / 500.0) - top).length() <= 5.0
    }

    places = gesture.places
    if comes_near { expect places.any(it => it.elevation == 90.0) }
    for place in places {
      expect place.elevation == 90.0 or (through.project(place.direction()) - top).length() > 5.0
    }
  }
}

test "a stroke that lingers at the zenith has one point there, or two if it goes nowhere else" {
  (low, top, aside) = (Place(0.0, 65.0), Place(0.0, 90.0), Place(90.0, 86.0))
  expect drawn([low, top, aside, top, aside, top], 10) == [low, top]
  expect drawn([top, aside, top], 10) == [top, top]
}

test "a stroke that keeps away from the zenith has its other corners smoothed away" {
  expect drawn([Place(-60.0, 20.0), Place(0.0, 60.0), Place(20.0, 20.0)], 40) == [
    Place(-60.0, 20.0), Place(-46.4, 42.4), Place(-15.0, 58.2), Place(12.3, 44.4),
    Place(20.0, 20.0),
  ]
}

// Presses on the line, about once a degree, wherever it's in the picture.
fn expect_held_all_along(through: Lens, places: Places) {
  path = Curve.through(places)
  steps = path.length().ceil().to_int_clamped(1, 1000)
  for step in 0..=steps {
    spot = through.project(path.at(F64(step) / F64(steps)))
    if not (0.0 <= spot.x <= through.size().x and 0.0 <= spot.y <= through.size().y) { continue }
    expect Gesture.begin(:reshape, through, places, spot, 10.0) is not none
  }
}

test "a long line can be caught where it passes close to the seat" {
  (eye, gaze) = (Theater {}.eye(Seat { row: 0, column: 0 }), Theater {}.gaze())
  through = following(eye, gaze, sphere.direction(-45.0, 35.0))
  expect_held_all_along(through, [Place(-80.0, 10.0), Place(80.0, 10.0)])
}

test "a line can be caught wherever it's drawn, from any seat" (
  ends: (Place, Place),
  house: Theater,
  seat: (u8, u8),
) {
  set_time_limit(120s)
  for through in lenses(house, seat.0, seat.1) { expect_held_all_along(through, [ends.0, ends.1]) }
}
