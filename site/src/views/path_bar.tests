import test_tabs { css, open_tab }
import ../rules/samples { climb }
import ../rules/sphere { Place }
import ./driver { handle, is_point_near, open_with, saved_show, select }

with test_tabs

test "points can be added, nudged and removed without a pointer" {
  tab = open_with(climb)
  expect tab.is_disabled("Remove this point")
  tab.click("Add a point")
  expect tab.is_visible("Point 2 of 3") and is_point_near(tab, 1, Place(0.0, 60.0))
  tab.click("Remove this point")
  expect saved_show(tab) == climb
  tab.press_in(css(handle(1)), "up")
  expect saved_show(tab).flight.places[0] == Place(0.0, 22.0)
}

test "a point that's added at the last goes before it, until the path has 24" {
  set_time_limit(120s)
  tab = open_tab("/")
  select(tab, 3)
  tab.click("Add a point")
  expect saved_show(tab).flight.places[2] == Place(27.8, 61.0) and tab.is_visible("Point 3 of 4")
  for _ in 0..20 { tab.click("Add a point") }
  expect saved_show(tab).flight.places.size == 24 and tab.is_disabled("Add a point")
}
