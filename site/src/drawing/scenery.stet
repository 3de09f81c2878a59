// What's drawn around the title: the dome's grid, its stars, and the rest of the audience.
import random
import ../rules/gauge { spans_of }
import ../rules/sphere { Vector, direction }
import ../rules/theater { Seat, Theater }
import ./lens { Lens, Spot }
import ./shapes

const faint_stars = scatter(seed: 7, count: 220)
const bright_stars = scatter(seed: 19, count: 40)

const rim = parallel(0.0)

const grid_lines: List<List<Vector>> =
  List.filled_by(12, i => meridian(F64(i) * 30.0)) + [parallel(30.0), parallel(60.0)]

fn scatter(seed: u64, count: Size) -> List<Vector> {
  var chance = random.new(seed)
  List.filled_by(count, _ => direction(chance.float() * 360.0, chance.float().asin().to_degrees()))
}

fn parallel(elevation: F64) -> List<Vector> {
  List.filled_by(121, i => direction(F64(i) * 3.0, elevation))
}

fn meridian(azimuth: F64) -> List<Vector> {
  List.filled_by(19, i => direction(azimuth, F64(i) * 5.0))
}

pub data Sky { dome: Text, grid: Text, faint_stars: Text, bright_stars: Text }

pub fn sky(lens: Lens) -> Sky {
  Sky {
    dome: shapes.line(lens, rim) + "Z",
    grid: grid_lines.map(points => shapes.line(lens, points)).join(""),
    faint_stars: shapes.dots(lens, faint_stars),
    bright_stars: shapes.dots(lens, bright_stars),
  }
}

// The edge of what's within `range` degrees of someone's gaze. It leaves out what's below the rim.
pub fn range_edge(lens: Lens, eye: Vector, gaze: Vector, range: F64) -> Text {
  up = sphere.right.cross(gaze)
  points = List.filled_by(181, i => {
    around = (F64(i) * 2.0).to_radians()
    outward = sphere.right * around.sin() - up * around.cos()
    sphere.seen_from(eye, sphere.travel(gaze, outward, range))
  })

  pieces = spans_of(points.map(point => point.z >= 0.0))
  pieces.map(piece => shapes.line(lens, points[piece.first..piece.last + 1])).join("")
}

// `lean` is in degrees clockwise. A wide view bends its uprights toward the edges.
pub data Head { center: Spot, radius: F64, lean: F64 }

const head_radius_meters = 0.1

// The heads in the rows ahead of a seat, with the furthest first.
pub fn heads(lens: Lens, house: Theater, from: Seat) -> List<Head> {
  rise = sphere.zenith * (head_radius_meters / house.radius_meters())
  eyes = house.seats().filter(seat => seat.row < from.row).map(seat => house.eye(seat))
  eyes.sorted_by(eye => -(eye - house.eye(from)).length()).map(eye => {
    center = lens.project(eye - rise * 2.0)
    upward = lens.project(eye - rise) - center
    Head { center, radius: upward.length(), lean: upward.x.atan2(-upward.y).to_degrees() }
  })
}
