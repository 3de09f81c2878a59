expect not Gauge([1.0, 12.0], 12.0).is_exceeded
expect Gauge([1.0, 12.001, 3.0], 12.0).is_exceeded
expect Gauge([F64.nan()], 12.0).is_exceeded
expect Gauge([1.0, 7.5, 3.0], 12.0).peak == 7.5
expect Gauge([1.0, F64.nan(), 3.0], 12.0).peak.is_nan()
expect Gauge([], 12.0).spans() == []

expect Gauge([9.0, 5.0, 6.0, 7.0], 5.0).spans()
  == [Span { first: 0, last: 0 }, Span { first: 2, last: 3 }]

expect rounded_up(12.0) == "12.0"
expect rounded_up(12.001) == "12.1"

test "a figure is shown as over its limit just when it is, however slightly" {
  for whole in 2..=120 {
    limit = F64(whole)
    expect rounded_up(limit.nextafter(0.0)) == "{whole}.0" and rounded_up(limit) == "{whole}.0"
    expect rounded_up(limit.nextafter(999.0)) == "{whole}.1"
  }
}
