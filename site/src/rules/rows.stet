// Sums up each row of the theater from the reports on its seats.
import fields
import ./comfort { SeatReport }
import ./gauge { Span, covers, spans_of }
import ./theater { Seat, Theater }

part proofs/rows

// The spans are the frames in which at least one of the row's seats has that trouble.
pub data RowReport {
  row: Size,
  flagged: Size,
  top_speed: F64,
  fastest_seat: Seat,
  widest_offset: F64,
  too_fast: List<Span>,
  out_of_range: List<Span>,
}

pub RowReport is fields.Fields

pub fn sum_up(reports: [SeatReport], row: Size) -> RowReport {
  claim result.row == row and result.flagged == reports.count(it => it.is_flagged())
  claim every it in reports {
    not (it.speed.peak > result.top_speed) and not (it.offset.peak > result.widest_offset)
  }

  claim any it in reports {
    it.seat == result.fastest_seat and identical(it.speed.peak, result.top_speed)
  }

  claim any it in reports { identical(it.offset.peak, result.widest_offset) }
  claim every frame in 0..reports[0].speed.values.size {
    covers(result.too_fast, frame) == (any it in reports { it.speed.is_over(frame) })
      and covers(result.out_of_range, frame) == (any it in reports { it.offset.is_over(frame) })
  }

  fastest = reports.max_by(it => it.speed.peak) else panic("a row has seats")
  widest = reports.max_by(it => it.offset.peak) else panic("a row has seats")
  frames = reports[0].speed.values.size
  RowReport {
    row,
    flagged: reports.count(it => it.is_flagged()),
    top_speed: fastest.speed.peak,
    fastest_seat: fastest.seat,
    widest_offset: widest.offset.peak,
    too_fast: spans_of(List.filled_by(frames, frame => reports.any(it => it.speed.is_over(frame)))),
    out_of_range: spans_of(
      List.filled_by(frames, frame => reports.any(it => it.offset.is_over(frame)))
    ),
  }
}

// The claims pick out a row's seats by the row that each is in, and not by its place in the list.
pub fn by_row(reports: [SeatReport], house: Theater) -> List<RowReport> {
  require reports.map(it => it.seat) == house.seats()
  require reports.all(
    it => it.speed.values.size == reports[0].speed.values.size
      and it.offset.values.size == it.speed.values.size
  )
  claim result.size == house.rows
  claim every row, summary in result {
    summary.row == row
      and summary.flagged == reports.count(it => it.seat.row == row and it.is_flagged())
  }

  // No seat has it worse than its row says, and one has it just that bad.
  claim every it in reports {
    not (it.speed.peak > result[it.seat.row].top_speed)
      and not (it.offset.peak > result[it.seat.row].widest_offset)
  }

  claim every row, summary in result {
    summary.fastest_seat.row == row and any it in reports {
      it.seat == summary.fastest_seat and identical(it.speed.peak, summary.top_speed)
    }
  }

  claim every row, summary in result {
    any it in reports {
      it.seat.row == row and identical(it.offset.peak, summary.widest_offset)
    }
  }

  // A row is troubled in just the frames in which one of its seats is.
  claim every row, summary in result { marks_trouble(summary, reports, row) }

  length = house.seats_per_row
  summaries =
    List.filled_by(house.rows, row => sum_up(reports[row * length..(row + 1) * length], row))
  prove every row, summary in summaries {
    summary.flagged == reports.count(it => it.seat.row == row and it.is_flagged())
      and marks_trouble(summary, reports, row)
  } by {
    run_has_rows_flags(reports, row, row * length, (row + 1) * length)
    run_has_rows_trouble(summary, reports, row, row * length, (row + 1) * length)
  }

  summaries
}

spec fn marks_trouble(summary: RowReport, reports: [SeatReport], row: Int) -> Bool {
  every frame in 0..reports[0].speed.values.size {
    covers(summary.too_fast, frame)
        == (any it in reports { it.seat.row == row and it.speed.is_over(frame) })
      and covers(summary.out_of_range, frame)
        == (any it in reports { it.seat.row == row and it.offset.is_over(frame) })
  }
}
