import vectors { vec2 }
import ../rules/model
import ../rules/show { ViewingRange }

// The middle of each stroke in a fisheye's path, as a point of the dome.
fn middles(path: Str) -> List<Vector> {
  path.split('M').list().flat_map(run => {
    numbers = run.replace("L", " ").split(' ').list().filter_map(word => word.to_float())
    spots = List.filled_by(numbers.size / 2, i => vec2(numbers[2 * i], numbers[2 * i + 1]))
    List.filled_by(
      max(spots.size - 1, 0),
      i => Lens.fisheye.point_at((spots[i] + spots[i + 1]) / 2.0),
    )
  })
}

fn expect_true_edge(house: Theater, seat: Seat, range: ViewingRange) {
  drawn = middles(range_edge(:fisheye, house.eye(seat), house.gaze(), F64(range)))
  (eye, gaze) = (model.eye(house, seat), model.gaze(house))
  for point in drawn {
    expect model.angle(point - eye, gaze).is_near(F64(range), 0.5)
  }

  // Going up from near the rim, the edge is there wherever the range begins or ends.
  for azimuth in 0..360 by 30 {
    points = List.filled_by(86, i => model.toward(F64(azimuth), F64(i + 5)))
    inside = points.map(point => model.angle(point - eye, gaze) <= F64(range))
    for i in 1..points.size {
      expect inside[i] == inside[i - 1] or drawn.any(it => model.angle(it, points[i]) < 4.0)
    }
  }
}

// From this seat the edge starts on the dome, at the front, and dips below the rim behind.
test "an edge that dips below the rim isn't joined up across the dome" {
  expect_true_edge(Theater { diameter: 8, tilt: 30, recline: 50 }, Seat { row: 6, column: 2 }, 69)
}

test "the edge is drawn just where the range ends, from any seat" (
  house: Theater,
  seat: (u8, u8),
  range: ViewingRange,
) {
  expect_true_edge(house, house.nearest_seat(Int(seat.0), Int(seat.1)), range)
}
