fn is_same(a: Vector, b: Vector) -> Bool { (a - b).length() < 1e-6 }

expect is_same(direction(0.0, 0.0), front)
expect is_same(direction(90.0, 0.0), right)
expect is_same(direction(123.0, 90.0), zenith)
expect Place.nearest(direction(123.0, 90.0)) == Place(0.0, 90.0)
expect Place.nearest(direction(-40.0, -25.0)) == Place(-40.0, 0.0)
expect is_same(onto_dome(direction(90.0, -30.0)), right)

test "a place is found again from its direction" (place: Place) {
  expect angle_between(Place.nearest(place.direction()).direction(), place.direction()) < 0.08
}

test "slerp divides the shortest arc in proportion" (a: Place, b: Place) {
  (from, to) = (a.direction(), b.direction())
  whole = angle_between(from, to)
  between = slerp(from, to, 0.25)
  expect angle_between(from, between).is_near(whole * 0.25, 1e-4)
  expect angle_between(between, to).is_near(whole * 0.75, 1e-4)
}

test "opposite points on the rim are joined over the top" {
  expect is_same(slerp(direction(-90.0, 0.0), direction(90.0, 0.0), 0.5), zenith)
}

test "what points up at the front points to the back when it's carried overhead" {
  expect is_same(carry(zenith, front, zenith), -front)
  expect is_same(carry(right, front, zenith), right)
}
