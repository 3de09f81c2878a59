expect soften([], 5) == []
expect soften([7], 0) == [7]
expect soften([0, 5, 3, -2], 5) == [0, 5, 3, -2]

test "a sudden turn is spread evenly over the frames before and after it" {
  expect soften([0, 0, 0, 0, 60, 60, 60, 60, 60], 10) == [0, 0, 10, 20, 30, 40, 50, 60, 60]
}

expect ease([0, 0, 0, 9, 18, 27, 27, 27], 9, 1) == [0, 0, 3, 9, 18, 24, 27, 27]
expect ease([0, 5, 10, 15, 20], 5, 3) == [0, 5, 10, 15, 20]

test "softening never turns further than was wanted" (angles: List<i16>, step: u8) {
  wanted = angles.map(angle => Int(angle))
  for rotation in soften(wanted, Int(step)) {
    expect wanted.any(it => it <= rotation) and wanted.any(it => it >= rotation)
  }
}
