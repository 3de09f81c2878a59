// The lemmas that show that a run of the reports stands for the seats of one row.
part of rows

proof fn run_has_rows_flags(reports: [SeatReport], row: Int, start: Int, end: Int) {
  require 0 <= start <= end <= reports.size
  require every i, it in reports { (it.seat.row == row) == (start <= i < end) }
  claim reports[start..end].count(it => it.is_flagged())
    == reports.count(it => it.seat.row == row and it.is_flagged())

  if reports.size > 0 {
    run_has_rows_flags(reports[1..], row, max(start - 1, 0), max(end - 1, 0))
  }
}

proof fn run_has_rows_trouble(
  summary: RowReport,
  reports: [SeatReport],
  row: Int,
  start: Int,
  end: Int,
) {
  require 0 <= start < end <= reports.size
  require every i, it in reports { (it.seat.row == row) == (start <= i < end) }

  spec frames = reports[0].speed.values.size

  require every it in reports {
    it.speed.values.size == frames and it.offset.values.size == frames
  }

  require every frame in 0..frames {
    covers(summary.too_fast, frame) == (any it in reports[start..end] { it.speed.is_over(frame) })
      and covers(summary.out_of_range, frame)
        == (any it in reports[start..end] { it.offset.is_over(frame) })
  }

  claim marks_trouble(summary, reports, row)
}
