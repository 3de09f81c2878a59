// Sums up each row of the theater from the reports on its seats.
import fields
import ./comfort { SeatReport }
import ./gauge { Span, spans_of }
import ./theater { Seat }

// The spans are the frames in which at least one of the row's seats has that trouble.
pub data RowReport {
  row: Size,
  flagged: Size,
  top_speed: F64,
  fastest_seat: Seat,
  widest_offset: F64,
  too_fast: List<Span>,
  out_of_range: List<Span>,
}

pub RowReport is fields.Fields

pub fn sum_up(reports: [SeatReport], row: Size) -> RowReport {
  claim (result.flagged > 0) == (any report in reports { report.is_flagged() })

  fastest = reports.max_by(it => it.speed.peak) else panic("a row has seats")
  widest = reports.max_by(it => it.offset.peak) else panic("a row has seats")
  frames = fastest.speed.values.size
  RowReport {
    row,
    flagged: reports.count(it => it.is_flagged()),
    top_speed: fastest.speed.peak,
    fastest_seat: fastest.seat,
    widest_offset: widest.offset.peak,
    too_fast: spans_of(List.filled_by(frames, frame => reports.any(it => it.speed.is_over(frame)))),
    out_of_range: spans_of(
      List.filled_by(frames, frame => reports.any(it => it.offset.is_over(frame)))
    ),
  }
}

pub fn by_row(reports: [SeatReport], seats_per_row: theater.RowLength) -> List<RowReport> {
  List.filled_by(
    reports.size / seats_per_row,
    row => sum_up(reports[row * seats_per_row..(row + 1) * seats_per_row], row),
  )
}
