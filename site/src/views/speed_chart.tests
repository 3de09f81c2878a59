import test_tabs { css }
import ../rules/samples { climb }
import ./driver { hold, numbers_in, open_with }

with test_tabs

test "the chart plots the chosen seat against the dome's center and the limit" {
  tab = open_with(climb)
  tab.click(css("#seat-0-0"))
  seat = numbers_in(tab, "path.seat", "d")
  expect seat.size == 480
  expect seat[..2] == [0.5, 14.26] and seat[240..242] == [120.5, 8.89]
  expect numbers_in(tab, "path.center", "d")[..2] == [0.5, 10.04]
  expect tab.attribute(css("path.limit"), "d") == "M0 12H240"
  expect tab.texts(css(".scale span")) == ["20°/s", "10", "0", "0", "4", "8 s"]
}

test "dragging on the chart scrubs, until it's released" {
  tab = open_with(climb)
  tab.resize(1440, 900)
  hold(tab, ".speed-chart svg", (30.5, -5.0), (180.5, -5.0))
  tab.pointer_up()
  tab.point_at(css(".speed-chart svg"), 60.5, -5.0)
  expect tab.value("Frame") == "180"
}
