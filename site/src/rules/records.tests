import vectors { vec3 }
import ./examples { Example }
import ./model { Axes, Point, angle, toward }
import ./samples {
  Sketch, along_the_rim, climb, generated_show, generated_flight_with_stops, one_width, plain_rise,
  round_the_rim, round_the_zenith, stop_at, the_rise, to_the_side,
}
import ./sphere { Place }
import ./timetable { Stop }
import ./title { Width }

test "a CSV file has a header, and then a line for each frame" {
  lines = to_csv(climb.flight, one_width).lines().map(line => Text(line))
  expect lines.size == 241
  expect lines[0] == "frame,seconds,azimuth,elevation,rotation,x,y,z,up_x,up_y,up_z"
  expect lines[1]
    == "0,0.000,0.000,20.000,0.000,0.000000,0.939693,0.342020,0.000000,-0.342020,0.939693"
  expect lines[240]
    == "239,7.967,180.000,80.000,0.000,0.000000,-0.173648,0.984808,0.000000,-0.984808,-0.173648"
}

test "a title that stands on the right of the rim is turned a quarter to the left" {
  flight = Flight { places: [Place(90.0, 0.0), Place(90.0, 0.0)], upright: :rim }
  expect to_csv(flight, one_width).lines()[1]
    == "0,0.000,90.000,0.000,-90.000,1.000000,0.000000,0.000000,0.000000,0.000000,1.000000"
}

test "the opening sweep's export starts, bends and ends where it should" {
  lines = to_csv(Example.sweep.show().flight, one_width).lines().map(line => Text(line))
  expect [lines[1], lines[121], lines[240]] == [
    "0,0.000,-44.000,16.000,29.758,-0.667748,0.691474,0.275637,0.008618,-0.363081,0.931718",
    "120,4.000,-23.247,66.140,5.898,-0.159658,0.371670,0.914533,0.070559,-0.919751,0.386108",
    "239,7.967,56.000,36.000,-27.704,0.670705,0.452397,0.587785,-0.163997,-0.682397,0.712348",
  ]
}

test "the opening sweep turns gently from one side to the other" {
  lines = lines_of(Example.sweep.show().flight)
  for second, rotation in [29.8, 24.7, 19.9, 13.9, 5.9, -2.6, -10.9, -19.2] {
    expect lines[second * 30].rotation.is_near(rotation, 0.15)
  }
}

test "both files read back as exactly one record for each frame" (sketch: Sketch) {
  set_time_limit(120s)
  flight = sketch.flight()
  records = csv.decode<Record>(to_csv(flight, one_width), ',', records: csv.RecordOptions {
    allow_missing: ["width"],
  })

  expect records.map(it => it.frame) == List.filled_by(flight.seconds * flight.frame_rate, i => i)
  expect json.decode<List<Record>>(to_json(flight, one_width)) == records
}

test "a title that stays at the zenith isn't rotated" {
  records = of(Flight { places: [Place(0.0, 90.0), Place(90.0, 90.0)], upright: :rim }, one_width)
  expect records.size == 360
  expect records.all(it => it.elevation == 90.0 and it.rotation == 0.0)
}

// A record as another program would read it: by its columns' names, as plain numbers.
data Line {
  frame: Int,
  seconds: F64,
  azimuth: F64,
  elevation: F64,
  rotation: F64,
  x: F64,
  y: F64,
  z: F64,
  up_x: F64,
  up_y: F64,
  up_z: F64,
}

Line is Json
Line is csv.Csv

fn Line.direction(self) -> Point { vec3(@x, @y, @z) }
fn Line.top(self) -> Point { vec3(@up_x, @up_y, @up_z) }

fn Line.axes(self) -> Axes {
  Axes { center: @direction(), right: @direction().cross(@top()), top: @top() }
}

fn lines_of(flight: Flight) -> List<Line> { csv.decode<Line>(to_csv(flight, one_width), ',') }

// Rounding to the files' decimal places moves a direction by less than this many degrees.
const rounding = 0.001

fn expect_true_files(flight: Flight) {
  lines = lines_of(flight)
  expect json.decode<List<Line>>(to_json(flight, one_width)) == lines
  for line in lines { expect_columns_agree(line, flight.frame_rate) }
  expect_path_followed(lines, flight)
  expect_no_flip(lines, flight)
}

// Whichever columns someone imports, they get the same title.
fn expect_columns_agree(line: Line, frame_rate: Int) {
  expect line.seconds.is_near(F64(line.frame) / F64(frame_rate), 0.000501)
  expect line.direction().length().is_near(1.0, 1e-6) and line.z >= 0.0
  expect line.top().length().is_near(1.0, 1e-6)
  expect angle(line.direction(), toward(line.azimuth, line.elevation)) < rounding

  rotation = (line.rotation * 1000.0).round().to_int() else panic("a rotation is finite")
  expect angle(line.top(), model.axes(Pose { direction: line.direction(), rotation }).top)
    < rounding
}

// The title goes from the first place to the last, by way of the others, and never jumps.
fn expect_path_followed(lines: [Line], flight: Flight) {
  points = flight.places.map(place => toward(place.azimuth, place.elevation))
  expect angle(lines[0].direction(), points[0]) < rounding
  expect angle(lines[lines.size - 1].direction(), points[points.size - 1]) < rounding

  var shortest_way = 0.0
  for i in 1..points.size { shortest_way += angle(points[i - 1], points[i]) }

  // A curve swings wide of the shortest way between its places, but never by a third.
  top_pace = if flight.pacing == :eased { 1.5 } else { 1.0 }
  stride = top_pace * shortest_way * 4.0 / 3.0 / F64(lines.size - 1) + rounding
  for i in 1..lines.size {
    expect angle(lines[i - 1].direction(), lines[i].direction()) <= stride
  }

  var frame = 0
  for point in points {
    while frame < lines.size and angle(lines[frame].direction(), point) > stride { frame += 1 }
    expect frame < lines.size
  }
}

// The title rolls on the dome by no more than the turn limit, and its rotation never wraps.
fn expect_no_flip(lines: [Line], flight: Flight) {
  turn_limit = F64(flight.turn_rate) / F64(flight.frame_rate)
  for i in 1..lines.size {
    (before, now) = (lines[i - 1], lines[i])
    expect now.axes().roll_since(before.axes()).abs() <= turn_limit + rounding
    expect (now.rotation - before.rotation).abs() < 180.0
  }
}

test "any path's files follow it, with no flip in the direction or the top" (sketch: Sketch) {
  set_time_limit(120s)
  expect_true_files(sketch.flight())
}

test "the files follow a path that often crosses the zenith or meets the rim, with no flip" (
  seed: u64,
) {
  set_time_limit(120s)
  expect_true_files(generated_show(seed, max_seconds: 12).flight)
}

test "a title stays upright as it goes round the dome, if its roll is within the limit" {
  (flight, first, last) = each(
    (round_the_rim(8, 30), 150.0, -150.0),
    (round_the_rim(5, 30), 150.0, -150.0),
    (round_the_rim(15, 10), 150.0, -150.0),
    (round_the_zenith(5, 90), 150.0, -150.0),
    (round_the_zenith(15, 30), 150.0, -150.0),
    (to_the_side, 0.0, -86.0),
  )
  lines = lines_of(flight)
  expect lines[0].rotation.is_near(first, 0.05)
    and lines[lines.size - 1].rotation.is_near(last, 0.05)
  expect lines.all(line => line.axes().lean(flight.upright).abs() < 1.0)
  expect_no_flip(lines, flight)
}

test "a title that would have to roll faster than the limit to stay upright doesn't" {
  flight =
    each(round_the_rim(5, 10), round_the_zenith(5, 30), Flight { ..to_the_side, turn_rate: 10 })
  expect_no_flip(lines_of(flight), flight)
}

test "racing along the rim is no roll, though the rotation falls by over 6° a frame" {
  lines = lines_of(along_the_rim)
  expect lines.size == 48
  for i, line in lines {
    expect angle(line.top(), vec3(0.0, 0.0, 1.0)) < 0.05
    expect line.rotation.is_near(-line.azimuth, 0.05)
    expect line.rotation.is_near(150.0 - 300.0 * F64(i) / 47.0, 0.05)
  }
}

test "going straight overhead turns a level title from 0° to 180°, centered on the zenith" {
  lines = lines_of(Example.overhead.show().flight)
  expect [0, 180, 240, 280, 320, 380, 479].map(frame => lines[frame].rotation)
    == [0.0, 0.483, 50.0, 90.0, 130.0, 179.516, 180.0]
}

test "rising to the zenith exports just one rotation" {
  lines = lines_of(Flight { places: [Place(40.0, 20.0), Place(40.0, 90.0)], upright: :rim })
  expect lines.map(line => line.rotation) == List.filled(360, -40.0)
}

test "the files of a title that stops agree with each other, and have no flip" (seed: u64) {
  set_time_limit(120s)
  flight = generated_flight_with_stops(seed)
  lines = lines_of(flight)
  expect json.decode<List<Line>>(to_json(flight, one_width)) == lines
  for line in lines { expect_columns_agree(line, flight.frame_rate) }
  expect_no_flip(lines, flight)
}

fn expect_elevations(lines: [Line], expected: [(Int, F64)]) {
  for (frame, elevation) in expected { expect lines[frame].elevation.is_near(elevation, 0.001) }
}

fn frames_at(lines: [Line], elevation: F64) -> List<Int> {
  lines.filter(line => line.elevation == elevation).map(line => line.frame)
}

test "a steady rise slows to its stop, holds there, and gathers speed again" {
  lines = lines_of(Flight { places: the_rise() })
  expect lines.size == 360 and frames_at(lines, 40.0) == List.filled_by(121, i => 138 + i)
  expect_elevations(lines, [(60, 24.634), (123, 39.085), (300, 46.279), (359, 60.0)])
}

test "an eased rise eases each of its moves" {
  lines = lines_of(Flight { places: the_rise(), pacing: :eased })
  expect frames_at(lines, 40.0) == List.filled_by(121, i => 138 + i)
  expect_elevations(lines, [(46, 17.778)])
}

test "the first point's hold starts the show, and the last point's ends it" {
  lines = lines_of(Flight { places: [stop_at(10.0, 2.0), stop_at(52.0, 3.0)], seconds: 10 })
  expect frames_at(lines, 10.0) == List.filled_by(61, i => i)
  expect frames_at(lines, 52.0) == List.filled_by(90, i => 210 + i)
  expect_elevations(lines, [(75, 11.3125), (135, 31.0)])
}

// The title keeps 40°/s for 15 frames, and then slows over the other 15.
test "in a move of one second, slowing down takes half of it" {
  expect_elevations(lines_of(Flight { places: the_rise(cue: 1.0) }), [(15, 30.0), (21, 36.4)])
}

test "the opening sweep hardly turns while it holds" {
  var places = copy Example.sweep.show().flight.places
  places[1].stop = Stop { hold: 4.0 }
  held = lines_of(Flight { places }).filter(it => it.azimuth == -36.0 and it.elevation == 62.0)
  expect held.map(line => line.frame) == List.filled_by(121, i => 109 + i)
  expect held.all(line => held.all(other => line.rotation.is_near(other.rotation, 0.5)))
}

// Reads the last column of the CSV file. The rest of it has to be as it is with one width, and the
// JSON file has to say the same.
fn widths_of(flight: Flight, width: Width, end_width: Width) -> List<Text> {
  growing = Title { ..one_width, width, end_width }
  (sheet, plain) = (to_csv(flight, growing), to_csv(flight, one_width))
  cells = sheet.lines().map(line => Text(line.cut_last(',').1 else panic("it has columns")))
  expect sheet.lines().map(line => line.cut_last(',').0) == plain.lines()
  expect cells[0] == "width"

  widths = cells[1..]
  objects = to_json(flight, one_width).split('}').list()
  ended = List.filled_by(widths.size, i => "{objects[i]},\"width\":{widths[i]}}")
  expect to_json(flight, growing) == ended.join("") + "]"
  widths
}

test "a title that grows ends each record with its width" {
  widths = widths_of(Flight { places: plain_rise }, 20, 60)
  expect widths.size == 360
  expect [0, 90, 180, 359].map(frame => widths[frame]) == ["20.000", "30.028", "40.056", "60.000"]
}

test "a title goes on growing through a hold, and takes no notice of the pacing" {
  flight = Flight { places: the_rise() }
  widths = widths_of(flight, 20, 40)
  expect frames_at(lines_of(flight), 40.0) == List.filled_by(121, i => 138 + i)
  expect widths[138] == "27.688" and widths[258] == "34.373"
  expect widths_of(Flight { ..flight, pacing: :eased }, 20, 40) == widths
}

test "a title can shrink" {
  widths = widths_of(Flight { places: plain_rise, seconds: 20, frame_rate: 24 }, 50, 15)
  expect [0, 100, 240, 479].map(frame => widths[frame]) == ["50.000", "42.693", "32.463", "15.000"]
}

expect widths_of(Flight { places: plain_rise }, 48, 48) == List.filled(360, "48.000")

test "any show's exported widths are the model's, and change no other column" (
  seed: u64,
  width: Width,
  end_width: Width,
) {
  set_time_limit(120s)
  flight = generated_flight_with_stops(seed)
  extents =
    model.extents(Title { ..one_width, width, end_width }, flight.seconds * flight.frame_rate)
  expect widths_of(flight, width, end_width) == extents.map(it => it.width.to_fixed(3))
}
