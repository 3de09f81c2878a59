expect unwrap([170_000, -175_000, -160_000]) == [170_000, 185_000, 200_000]
expect unwrap([-179_000, 179_000, -179_000]) == [-179_000, -181_000, -179_000]
expect unwrap([]) == []

expect soften([], 5) == []
expect soften([7], 0) == [7]
expect soften([0, 5, 3, -2], 5) == [0, 5, 3, -2]

test "a sudden turn begins before its moment, and ends as long after it" {
  expect soften([0, 0, 0, 0, 60, 60, 60, 60], 20) == [0, 0, 10, 20, 40, 50, 60, 60]
}

test "softening never turns further than was wanted" (angles: List<i16>, step: u8) {
  wanted = angles.map(angle => Int(angle))
  for rotation in soften(wanted, Int(step)) {
    expect wanted.any(it => it <= rotation) and wanted.any(it => it >= rotation)
  }
}
