// A slow, plain account of what each seat sees, which the tests hold the program to.
//
// It takes only numbers from the program: a show's settings, and a pose's direction and rotation.
// It must never call the program's geometry or use its constants, or one slip would change both.
import unicode
import vectors { vec3 }
import ./pacing { Pacing }
import ./pose { Pose }
import ./samples { climb }
import ./show { Show }
import ./sphere { Place }
import ./theater { Seat, Theater }
import ./title { Title }
import ./upright { Upright }

pub type Point = vectors.Vec3<F64>

fn sin(degrees: F64) -> F64 { degrees.to_radians().sin() }
fn cos(degrees: F64) -> F64 { degrees.to_radians().cos() }

pub fn angle(a: Point, b: Point) -> F64 { a.cross(b).length().atan2(a.dot(b)).to_degrees() }

pub fn toward(azimuth: F64, elevation: F64) -> Point {
  vec3(sin(azimuth) * cos(elevation), cos(azimuth) * cos(elevation), sin(elevation))
}

pub fn azimuth(point: Point) -> F64 { point.x.atan2(point.y).to_degrees() }
pub fn elevation(point: Point) -> F64 { 90.0 - angle(point, vec3(0.0, 0.0, 1.0)) }

// This is worked out in meters, and then given in dome radii.
pub fn eye(house: Theater, seat: Seat) -> Point {
  radius = F64(house.diameter) / 2.0
  (middle, last_row) = (F64(house.seats_per_row - 1) / 2.0, F64(house.rows - 1))
  aside = (F64(seat.column) - middle) / middle * 0.52 * radius
  ahead = (0.4 - 1.08 * F64(seat.row) / last_row) * radius + aside * aside / (4.0 * radius)
  vec3(aside, ahead, -1.2) / radius
}

// Someone looks above the room's level by their recline, and the dome's front is tilted below it.
pub fn gaze(house: Theater) -> Point {
  (ahead, up, tilt) = (cos(F64(house.recline)), sin(F64(house.recline)), F64(house.tilt))
  vec3(0.0, ahead * cos(tilt) - up * sin(tilt), ahead * sin(tilt) + up * cos(tilt))
}

pub data Axes { center: Point, right: Point, top: Point }

// A title that's level with the rim has a rotation of minus its azimuth. The rest is a roll.
pub fn axes(pose: Pose) -> Axes {
  (around, up) = (azimuth(pose.direction), elevation(pose.direction))
  (level, rising) = (toward(around + 90.0, 0.0), toward(around, up + 90.0))
  roll = F64(pose.rotation) / 1000.0 + around
  Axes {
    center: pose.direction,
    right: level * cos(roll) - rising * sin(roll),
    top: level * sin(roll) + rising * cos(roll),
  }
}

// The title covers a range of longitude and latitude, on a globe whose north is its top.
pub fn Axes.part(self, across: F64, above: F64) -> Point {
  own = toward(across, above)
  @right * own.x + @center * own.y + @top * own.z
}

// How far a title is turned clockwise from upright, from -180° to 180°.
pub fn Axes.lean(self, upright: Upright) -> F64 { @turn_from(upward(@center, upright)) }

pub fn lean(pose: Pose, upright: Upright) -> F64 { axes(pose).lean(upright) }

// How far a title has rolled clockwise on the dome since the frame before, from -180° to 180°.
pub fn Axes.roll_since(self, before: Axes) -> F64 {
  @turn_from(carried(before.top, before.center, @center))
}

fn Axes.turn_from(self, up: Point) -> F64 { (-up.dot(@right)).atan2(up.dot(@top)).to_degrees() }

// Where a top points once it's gone from one point to another by the shortest arc, with no twist.
fn carried(top: Point, from: Point, to: Point) -> Point {
  top - (from + to) * (top.dot(to) / (1.0 + from.dot(to)))
}

fn upward(point: Point, upright: Upright) -> Point {
  if upright == :rim { return toward(azimuth(point), elevation(point) + 90.0) }

  // The top of someone's head, once they've turned to the point by the shortest way from 20° up.
  carried(toward(0.0, 110.0), toward(0.0, 20.0), point)
}

// The height of a title that keeps one width.
pub fn height(words: Str, width: Int) -> F64 {
  var hundredths = 0
  for letter in unicode.graphemes(words) { hundredths += letter_width(letter) }
  if hundredths == 0 { 16.0 } else { min(100.0 * F64(width) / F64(hundredths), 16.0) }
}

pub data Extent { width: F64, height: F64 }

fn largest(lettering: Title) -> Extent {
  width = max(lettering.width, lettering.end_width else 0)
  Extent { width: F64(width), height: height(lettering.words, width) }
}

// The title's size in each frame, from adding the same amount to its width every time.
pub fn extents(lettering: Title, frames: Size) -> List<Extent> {
  (full, change) =
    (largest(lettering), (lettering.end_width else lettering.width) - lettering.width)
  var found = List<Extent>(), width = F64(lettering.width)
  for _ in 0..frames {
    found.push(Extent { width, height: width * full.height / full.width })
    width += F64(change) / F64(frames - 1)
  }

  found
}

// In hundredths of the title's height.
fn letter_width(letter: Str) -> Int {
  match letter {
    " " | "I" | "i" | "j" | "l" | "." | "," | ":" | ";" | "!" | "'" | "|" => 42
    "f" | "r" | "t" | "-" | "(" | ")" => 52
    "M" | "W" | "m" | "w" => 106
    _ if letter.size > 2 => 106
    _ if letter[0] is 'a'..='z' | '0'..='9' => 68
    else => 82
  }
}

// The whole title, at points that are at most half a degree apart. They're the same parts of it at
// any size.
pub fn parts(lettering: Title, pose: Pose, extent: Extent) -> List<Point> {
  (own, full) = (axes(pose), largest(lettering))
  across = shares_of(full.width)
  shares_of(full.height)
    .flat_map(y => across.map(x => own.part(x * extent.width, y * extent.height)))
}

pub fn parts_by_frame(lettering: Title, poses: [Pose]) -> List<List<Point>> {
  sizes = extents(lettering, poses.size)
  List.filled_by(poses.size, frame => parts(lettering, poses[frame], sizes[frame]))
}

fn shares_of(size: F64) -> List<F64> {
  steps = (size * 2.0).ceil().to_int() else panic("a size is finite")
  List.filled_by(steps + 1, i => F64(i) / F64(steps) - 0.5)
}

pub data Figures { speed: F64, offset: F64 }

// What a seat sees in a frame, given the title's `parts` in each. The first frame has the second's
// speed.
pub fn figures(design: Show, seat: Seat, frames: [List<Point>], frame: Size) -> Figures {
  (from, ahead) = (eye(design.theater, seat), gaze(design.theater))
  later = if frame == 0 { 1 } else { frame }
  var moved = 0.0, offset = 0.0
  for i, part in frames[frame] {
    moved = max(moved, angle(frames[later - 1][i] - from, frames[later][i] - from))
    offset = max(offset, angle(part - from, ahead))
  }

  Figures { speed: moved * F64(design.flight.frame_rate), offset }
}

// Holds measured figures to the accuracy that README.md gives.
pub fn Figures.expect_close(self, speed: F64, offset: F64) {
  expect speed.is_near(@speed, 0.02 * @speed + 1e-9)
  expect if @offset <= 120.0 { offset.is_near(@offset, 0.5) } else { offset > 119.5 }
}

// The path from one fixed time to the next. `ends` has the point at each end of each of its moves,
// and `rest` is what's left after the holds, and a second for each move. Times are in tenths.
data Stretch { ends: List<Size>, rest: Int }

fn hold(place: Place) -> Int { place.stop?.hold.units else 0 }

fn stretches(places: [Place], seconds: Int) -> List<Stretch> {
  var found = List<Stretch>(), start = 0, ends: List<Size> = [0]
  for point in 1..places.size {
    (place, is_last) = (places[point], point == places.size - 1)
    if hold(place) > 0 or is_last { ends.push(point) }
    due = if is_last { seconds * 10 - hold(place) } else { place.stop?.cue?.units else continue }
    rest = due - start - ends[..ends.size - 1].sum(from => hold(places[from]) + 10)
    found.push(Stretch { ends, rest })
    start = due
    ends = [point]
  }

  found
}

pub fn fits(places: [Place], seconds: Int) -> Bool {
  stretches(places, seconds).all(stretch => stretch.rest >= 0)
}

// When the title reaches and leaves a stop or an end of the path, in seconds.
pub data Visit { point: Size, arrival: F64, departure: F64 }

// `distances` says how far along the path each place is.
pub fn visits(places: [Place], distances: [F64], seconds: Int) -> List<Visit> {
  var found = List<Visit>()
  found.push(Visit { point: 0, arrival: 0.0, departure: F64(hold(places[0])) / 10.0 })
  for stretch in stretches(places, seconds) {
    (ends, moves) = (stretch.ends, stretch.ends.size - 1)
    whole = distances[ends[moves]] - distances[ends[0]]
    for move in 0..moves {
      (from, point) = (ends[move], ends[move + 1])
      share = if whole > 1e-9 {
        (distances[point] - distances[from]) / whole
      } else {
        1.0 / F64(moves)
      }

      arrival = found[found.size - 1].departure + 1.0 + share * F64(stretch.rest) / 10.0
      found.push(Visit { point, arrival, departure: arrival + F64(hold(places[point])) / 10.0 })
    }
  }

  found
}

// How much of a move has been covered by each of its frames, from adding up its speed in small
// steps. `stops` says whether it starts at a stop, and whether it ends at one.
pub fn progress(pacing: Pacing, frames: Size, rate: Int, stops: (Bool, Bool)) -> List<F64> {
  seconds = F64(frames) / F64(rate)
  ramp = if seconds < 2.0 { seconds / 2.0 } else { 1.0 }
  var totals: List<F64> = [0.0], total = 0.0
  for step in 0..frames * 50 {
    time = (F64(step) + 0.5) / 50.0 / F64(rate)
    var speed = 1.0
    if stops.0 and time < ramp { speed = time / ramp }
    if stops.1 and time > seconds - ramp { speed = (seconds - time) / ramp }
    total += if pacing == :eased { time * (seconds - time) } else { speed }
    if step % 50 == 49 { totals.push(total) }
  }

  totals.map(it => it / total)
}

// The model's own figures are checked against ones that can be worked out by hand.
test "a title that rises along the front is seen from the back row as trigonometry says" {
  house = Theater { diameter: 24, tilt: 10, recline: 20, rows: 3, seats_per_row: 3 }
  design = Show { ..climb, theater: house }
  frames: List<List<Point>> = [[toward(0.0, 0.0)], [toward(0.0, 90.0)]]

  // The eye is 0.68 behind the center and 0.1 below it, so it looks up by 3.406° and then 58.276°.
  seen = figures(design, Seat { row: 2, column: 1 }, frames, 1)
  expect seen.speed.is_near(54.870 * 30.0, 0.05) and seen.offset.is_near(28.276, 0.001)
}

test "going along the rim is no roll, and going round the zenith is nearly all roll" {
  (elevation, rolled) = each((0.0, 0.0), (30.0, -0.5), (89.9, -1.0))
  before = axes(Pose { direction: toward(40.0, elevation), rotation: -40_000 })
  now = axes(Pose { direction: toward(41.0, elevation), rotation: -41_000 })
  expect now.roll_since(before).is_near(rolled, 1e-4)
}
