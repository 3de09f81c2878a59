import vectors { vec3 }
import ../rules/sphere { Place, angle_between, direction }
import ../rules/theater { Theater }

fn is_at(spot: Spot, x: F64, y: F64) -> Bool { (spot - vec2(x, y)).length() < 0.01 }

expect is_at(Lens.fisheye.project(sphere.zenith), 240.0, 240.0)
expect is_at(Lens.fisheye.project(sphere.front), 240.0, 456.0)
expect is_at(Lens.fisheye.project(direction(90.0, 30.0)), 384.0, 240.0)
expect Place.nearest(Lens.fisheye.point_at(vec2(-900.0, 240.0))) == Place(-90.0, 0.0)

test "a seat sees the right of the dome on its right, and the top above" {
  lens = resting(vec3(0.0, 0.0, 0.0), direction(0.0, 30.0))
  expect is_at(lens.project(sphere.right), 740.0, 290.0)

  // The zenith is 60° from the gaze, and 380 tan 30° is 219.39.
  expect is_at(lens.project(sphere.zenith), 360.0, 70.61)
}

test "pointing at where a place is drawn finds that place" (
  place: Place,
  house: Theater,
  row: u8,
  column: u8,
) {
  eye = house.eye(house.nearest_seat(Int(row), Int(column)))
  point = place.direction()
  for lens in [Lens.fisheye, resting(eye, house.gaze()), following(eye, house.gaze(), point)] {
    expect angle_between(lens.point_at(lens.project(point)), point) < 1e-5
  }

  expect is_at(following(eye, house.gaze(), point).project(point), 360.0, 240.0)
}
