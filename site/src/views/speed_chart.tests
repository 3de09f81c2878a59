import test_tabs { css }
import ../rules/flight { Flight }
import ../rules/samples { climb, in_starting_theater, three_stops }
import ./driver { numbers_in, open_with, start_drag }

with test_tabs

test "the chart plots the chosen seat against the dome's center and the limit" {
  tab = open_with(climb)
  tab.click(css("#seat-0-0"))
  seat = numbers_in(tab, "path.seat", "d")
  expect seat.size == 480
  expect seat[..2] == [0.5, 14.26] and seat[240..242] == [120.5, 8.89]
  expect numbers_in(tab, "path.center", "d")[..2] == [0.5, 10.04]
  expect tab.attribute(css("path.limit"), "d") == "M0 12H240"
  expect tab.texts(css(".scale span")) == ["20°/s", "10", "0", "0", "4", "8 s"]
  expect tab.count(css(".hold")) == 0
}

test "dragging on the chart scrubs, until it's released" {
  tab = open_with(climb)
  tab.resize(1440, 900)
  start_drag(tab, ".speed-chart svg", (30.5, -5.0), (180.5, -5.0))
  tab.pointer_up()
  tab.point_at(css(".speed-chart svg"), 60.5, -5.0)
  expect tab.value("Frame") == "180"
}

test "each hold is a band over its own frames, in which the speed is 0" {
  tab = open_with(in_starting_theater(Flight { places: three_stops, seconds: 20 }))
  expect tab.count(css("rect.hold")) == 3 and tab.texts(css("li.hold")) == ["Hold"]
  speeds = numbers_in(tab, "path.seat", "d").chunks(2).map(it => it[1])
  for i, (first, frames) in [(75, 31), (270, 61), (401, 46)] {
    band = "rect.hold:nth-of-type({i + 2})"
    expect numbers_in(tab, band, "x") + numbers_in(tab, band, "width") == [F64(first), F64(frames)]
    expect speeds[first + 1..first + frames].all(it => it == 0.0) and speeds[first + frames] > 0.0
  }
}
