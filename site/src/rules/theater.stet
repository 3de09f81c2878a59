// A tilted theater. Its floor is raked to match the dome, so that every eye is the same distance
// below the plane of the rim. Lengths are in dome radii, unless they say otherwise.
import json { Json }
import vectors { vec3 }
import ./sphere { Vector }

pub const min_diameter = 8
pub const max_diameter = 30
pub const min_tilt = 0
pub const max_tilt = 30
pub const min_recline = 10
pub const max_recline = 50
pub const min_rows = 3
pub const max_rows = 10
pub const min_seats_per_row = 3
pub const max_seats_per_row = 15

pub type Meters = Int where min_diameter <= it <= max_diameter
pub type Tilt = Int where min_tilt <= it <= max_tilt
pub type Recline = Int where min_recline <= it <= max_recline
pub type RowCount = Int where min_rows <= it <= max_rows
pub type RowLength = Int where min_seats_per_row <= it <= max_seats_per_row

// `recline` is how far above level someone looks when they're sitting back.
pub data Theater {
  diameter: Meters = 18,
  tilt: Tilt = 20,
  recline: Recline = 20,
  rows: RowCount = 7,
  seats_per_row: RowLength = 11,
}

pub Theater is Json

// Rows count from 0 at the front, and columns from 0 at the audience's left.
pub data Seat { row: Size, column: Size }

const eye_depth_meters = 1.2
const front_row_y = 0.4
const back_row_y = -0.68
const half_row_length = 0.52

// The ends of each row curve toward the front by this much, times the square of their x.
const row_curve = 0.25

pub fn row_name(row: Size) -> Text { "ABCDEFGHIJ"[row..row + 1] }

pub fn Seat.name(self) -> Text { "{row_name(@row)}{@column + 1}" }

// Every seat, a row at a time.
pub fn Theater.seats(self) -> List<Seat> {
  claim result.size == @rows * @seats_per_row
  claim every row in 0..@rows {
    every column in 0..@seats_per_row {
      result[row * @seats_per_row + column] == Seat { row, column }
    }
  }

  List.filled_by(@rows * @seats_per_row, i => Seat {
    row: i / @seats_per_row,
    column: i % @seats_per_row,
  })
}

// A seat may have gone since it was chosen, if the theater has been made smaller.
pub fn Theater.nearest_seat(self, row: Int, column: Int) -> Seat {
  claim result.row < @rows and result.column < @seats_per_row

  Seat { row: row.clamp(0, @rows - 1), column: column.clamp(0, @seats_per_row - 1) }
}

pub fn Theater.radius_meters(self) -> F64 { F64(@diameter) / 2.0 }

pub fn Theater.eye(self, seat: Seat) -> Vector {
  x = half_row_length * (2.0 * F64(seat.column) / F64(@seats_per_row - 1) - 1.0)
  y = front_row_y + (back_row_y - front_row_y) * F64(seat.row) / F64(@rows - 1)
  vec3(x, y + row_curve * x * x, -eye_depth_meters / @radius_meters())
}

// Where everyone looks at rest. Tilting the dome forward brings a higher part of it there.
pub fn Theater.gaze(self) -> Vector { sphere.direction(0.0, F64(@tilt + @recline)) }
