// The export: one record for each frame, with the title's direction, rotation and any growth.
import csv
import json { Json }
import ./flight { Flight }
import ./pose { Pose, roll }
import ./sphere
import ./title { Title }

pub type Thousandths = Decimal(3)
pub type Millionths = Decimal(6)

// `x`, `y` and `z` point from the dome's center to the title's, and `up_x` to `up_z` from there
// toward the title's top. The angles say the same in degrees. Only a title that grows or shrinks
// has a `width`.
pub data Record {
  frame: Int,
  seconds: Thousandths,
  azimuth: Thousandths,
  elevation: Thousandths,
  rotation: Thousandths,
  x: Millionths,
  y: Millionths,
  z: Millionths,
  up_x: Millionths,
  up_y: Millionths,
  up_z: Millionths,
  width: Thousandths? = none,
}

pub Record is Json
pub Record is csv.Csv

pub fn of(flight: Flight, title: Title) -> List<Record> {
  claim result.size == flight.seconds * flight.frame_rate
  claim every i in 0..result.size { result[i].frame == i }

  // Each record is that frame's pose, so what's claimed of the poses goes for the export too.
  spec shown = flight.poses()
  claim every i, pose in shown { describes(result[i], pose) }
  claim every i in 1..result.size {
    roll(shown[i - 1], shown[i]).abs() * flight.frame_rate <= flight.turn_rate * 1000
  }

  // Whatever the settings, nobody sees the title snap round by as much as 4° in a frame.
  claim every i in 1..result.size { roll(shown[i - 1], shown[i]).abs() < 4000 }

  // Every column but the width follows from the flight alone, so growing can't change it.
  claim every i, pose in shown {
    Record { ..result[i], width: none } == record(i, pose, flight.frame_rate)
  }

  // The width starts and ends exactly as it's set, and never goes outside those two.
  spec first = title.width * 1000
  spec last = (title.end_width else title.width) * 1000
  claim every row in result { (row.width is none) == (title.end_width is none) }
  claim if result[0].width is some(width) { width.units == first }
  claim if result[result.size - 1].width is some(width) { width.units == last }
  claim every row in result {
    if row.width is some(width) { min(first, last) <= width.units <= max(first, last) }
  }

  // It changes by the same amount in every frame, and is then rounded to the nearest thousandth.
  spec steps = result.size - 1
  claim every i, row in result {
    if row.width is some(width) {
      2 * ((width.units - first) * steps - (last - first) * i).abs() <= steps
    }
  }

  poses = flight.poses()
  List.filled_by(poses.size, frame => Record {
    ..record(frame, poses[frame], flight.frame_rate),
    width: width_of(title, frame, poses.size),
  })
}

fn width_of(title: Title, frame: Size, frame_count: Size) -> Thousandths? {
  spec first = title.width * 1000
  spec last = (title.end_width else title.width) * 1000
  claim if result is some(width) {
    min(first, last) <= width.units <= max(first, last)
      and (frame != 0 or width.units == first)
      and (frame != frame_count - 1 or width.units == last)
  }

  if not title.grows_or_shrinks() { return none }
  exact = title.width_in(frame, frame_count)
  some(Thousandths.units((exact.above * 1000 + exact.below / 2) / exact.below))
}

spec fn describes(row: Record, pose: Pose) -> Bool {
  (direction, up) = (pose.direction, pose.up())
  row.rotation.units == pose.rotation
    and [row.x, row.y, row.z] == [
      nearest<Millionths>(direction.x),
      nearest<Millionths>(direction.y),
      nearest<Millionths>(direction.z),
    ]
    and [row.up_x, row.up_y, row.up_z]
      == [nearest<Millionths>(up.x), nearest<Millionths>(up.y), nearest<Millionths>(up.z)]
}

fn record(frame: Int, pose: Pose, frame_rate: Int) -> Record {
  claim result.frame == frame and result.rotation.units == pose.rotation

  up = pose.up()
  Record {
    frame,
    seconds: nearest(F64(frame) / F64(frame_rate)),
    azimuth: nearest(sphere.azimuth_of(pose.direction)),
    elevation: nearest(sphere.elevation_of(pose.direction)),
    rotation: Thousandths.units(pose.rotation),
    x: nearest(pose.direction.x),
    y: nearest(pose.direction.y),
    z: nearest(pose.direction.z),
    up_x: nearest(up.x),
    up_y: nearest(up.y),
    up_z: nearest(up.z),
  }
}

fn nearest<D: Decimal>(value: F64) -> D {
  D.from_float(value, :half_even) else panic("an angle or a direction is finite")
}

pub fn to_csv(flight: Flight, title: Title) -> Text {
  columns = csv.column_names<Record>().filter(name => name != "width" or title.grows_or_shrinks())
  var writer = csv.Writer.for_programs(',', line_ending: :lf)
  writer.write_row(columns)
  writer.use_header(columns)
  for row in of(flight, title) {
    writer.write_record(row) catch _ { panic("a record has only numbers") }
  }

  writer.take_text()
}

pub fn to_json(flight: Flight, title: Title) -> Text {
  claim json.try_decode<List<Record>>(result) == of(flight, title)

  json.encode(of(flight, title))
}
