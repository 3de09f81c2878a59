import ./model

expect Theater { rows: 3, seats_per_row: 3 }.seats().map(seat => seat.name()).join(" ")
  == "A1 A2 A3 B1 B2 B3 C1 C2 C3"

expect Theater { rows: 3 }.nearest_seat(6, -1) == Seat { row: 2, column: 0 }
expect sphere.elevation_of(Theater { tilt: 25, recline: 15 }.gaze()).is_near(40.0, 1e-9)

test "eyes are 1.2 m below the rim, with row A at the front and seat 1 on the left" {
  theater = Theater { diameter: 24 }
  expect (theater.eye(Seat { row: 0, column: 5 }) - vec3(0.0, 0.4, -0.1)).length() < 1e-9
  expect (theater.eye(Seat { row: 6, column: 0 }) - vec3(-0.52, -0.6124, -0.1)).length() < 1e-9
}

test "every eye is well inside the sphere, so a line of sight never has no length" (
  theater: Theater,
) {
  expect theater.seats().all(seat => theater.eye(seat).length() < 0.9)
}

test "every eye and the gaze are where the model has them" (theater: Theater) {
  expect (theater.gaze() - model.gaze(theater)).length() < 1e-12
  for seat in theater.seats() {
    expect (theater.eye(seat) - model.eye(theater, seat)).length() < 1e-12
  }
}
