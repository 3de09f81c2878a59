import ./comfort { survey }
import ./samples { generated_show, track_of }

test "each row sums up its own seats, in a theater of any shape" (seed: u64, house: Theater) {
  set_time_limit(120s)
  design = generated_show(seed, max_seconds: 2)
  reports = survey(track_of(design), house, design.limits)
  summaries = by_row(reports, house)
  expect summaries.sum(it => it.flagged) == reports.count(it => it.is_flagged())
  for row, summary in summaries {
    own = reports.filter(it => it.seat.row == row)
    expect summary.top_speed == own.flat_map(it => it.speed.values).max()
    expect summary.widest_offset == own.flat_map(it => it.offset.values).max()

    // The table colors a figure by its spans, which have to agree with the figure.
    expect summary.too_fast.is_empty() == (summary.top_speed <= F64(design.limits.speed))
    expect summary.out_of_range.is_empty() == (summary.widest_offset <= F64(design.limits.range))
  }
}
