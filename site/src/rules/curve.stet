// A smooth curve through places on the dome, which can be followed at an even speed.
//
// Each leg is a cubic Bézier curve that's built from great-circle arcs in place of straight lines.
// Its shape owes nothing to azimuth or elevation, so the zenith is a point like any other.
import ./sphere { Place, Vector, angle_between, heading, onto_dome, slerp, travel }

const samples_per_leg = 64

// `leg` counts from 0, and `distance` is in degrees from the start of the curve.
pub data Sample { point: Vector, leg: Size, distance: F64 }

pub type Curve { pub readonly samples: List<Sample> } where samples.size >= 2

pub fn Curve.through(places: [Place]) -> Curve {
  require places.size >= 2

  points = places.map(place => place.direction())
  var samples: List<Sample> = [Sample { point: points[0], leg: 0, distance: 0.0 }]
  for leg in 0..points.size - 1 {
    controls = controls_of(points, leg)
    for step in 1..=samples_per_leg {
      add_sample(edit samples, onto_dome(bezier(controls, F64(step) / F64(samples_per_leg))), leg)
    }
  }

  Curve { samples }
}

// Joins points by plain arcs, with no smoothing.
pub fn Curve.joining(points: [Vector]) -> Curve {
  require points.size >= 2

  var samples = List<Sample>()
  for i, point in points { add_sample(edit samples, point, max(i - 1, 0)) }
  Curve { samples }
}

fn add_sample(edit samples: List<Sample>, point: Vector, leg: Size) {
  distance = samples.last().map(last => last.distance + angle_between(last.point, point)) else 0.0
  samples.push(Sample { point, leg, distance })
}

// The length in degrees, as seen from the center of the dome.
pub fn Curve.length(self) -> F64 { @samples[@samples.size - 1].distance }

// How far along the curve one of the places that it goes through is.
pub fn Curve.distance_to(self, place: Size) -> F64 { @samples[place * samples_per_leg].distance }

// The point of the curve that's at one of those places.
pub fn Curve.point_of(self, place: Size) -> Vector { @samples[place * samples_per_leg].point }

// The point that's a share of the curve's length from its start.
pub fn Curve.at(self, share: F64) -> Vector { @at_distance(@length() * share) }

pub fn Curve.at_distance(self, distance: F64) -> Vector {
  next = @samples.partition_point(it => it.distance < distance).clamp(1, @samples.size - 1)
  (before, after) = (@samples[next - 1], @samples[next])
  gap = after.distance - before.distance
  if gap <= 0.0 { return after.point }
  slerp(before.point, after.point, (distance - before.distance) / gap)
}

// A leg's two ends, with the handles that steer it between them.
fn controls_of(points: [Vector], leg: Int) -> [Vector; 4] {
  (start, end) = (points[leg], points[leg + 1])
  reach = angle_between(start, end) / 3.0
  leaving = handle(start, tangent_at(points, leg), reach)
  arriving = handle(end, -tangent_at(points, leg + 1), reach)
  [start, leaving, arriving, end]
}

fn handle(point: Vector, tangent: Vector, reach: F64) -> Vector {
  travel(point, tangent.normalize_or_zero(), reach * tangent.length())
}

// The way that the curve goes through a point. It's shorter at a sharper corner, which keeps the
// curve from swinging wide there.
fn tangent_at(points: [Vector], index: Int) -> Vector {
  here = points[index]
  if index == 0 { return heading(here, points[1]) }
  if index == points.size - 1 { return -heading(here, points[index - 1]) }
  (heading(here, points[index + 1]) - heading(here, points[index - 1])) / 2.0
}

// This is de Casteljau's construction.
fn bezier(controls: [Vector; 4], share: F64) -> Vector {
  [a, b, c, d] = controls
  (ab, bc, cd) = (slerp(a, b, share), slerp(b, c, share), slerp(c, d, share))
  slerp(slerp(ab, bc, share), slerp(bc, cd, share), share)
}
