expect not Gauge([1.0, 12.0], 12.0).is_exceeded
expect Gauge([1.0, 12.001, 3.0], 12.0).is_exceeded
expect Gauge([F64.nan()], 12.0).is_exceeded
expect Gauge([1.0, 7.5, 3.0], 12.0).peak == 7.5
expect Gauge([], 12.0).spans() == []

expect Gauge([9.0, 5.0, 6.0, 7.0], 5.0).spans()
  == [Span { first: 0, last: 0 }, Span { first: 2, last: 3 }]

expect rounded_up(12.0) == "12.0"
expect rounded_up(12.001) == "12.1"
