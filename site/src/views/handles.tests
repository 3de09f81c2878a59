import test_tabs { css, role }
import ../rules/examples { Example }
import ../rules/flight { Flight }
import ../rules/samples { circuit, in_starting_theater, stop_at, the_rise }
import ../rules/sphere { Place }
import ./driver { enter, handle, open_with, saved_show }

with test_tabs

test "a point that's nudged over the zenith doesn't snap to it" {
  tab = open_with(Example.sweep.show().with_places([Place(0.0, 87.0), Place(90.0, 20.0)]))
  tab.press_in(css(handle(1)), "up")
  expect saved_show(tab).flight.places[0] == Place(0.0, 89.0)
  tab.press("up")
  expect saved_show(tab).flight.places[0] == Place(180.0, 89.0)
}

test "a stop that's typed or nudged keeps its hold and its cue" {
  tab = open_with(in_starting_theater(Flight { places: the_rise(cue: 3.0) }))
  tab.press_in(css(handle(2)), "up")
  expect saved_show(tab).flight.places[1] == stop_at(42.0, 4.0, cue: 3.0)
  tab.type("Elevation", "45")
  enter(tab, "Azimuth", "10")
  expect saved_show(tab).flight.places[1] == Place { ..stop_at(45.0, 4.0, cue: 3.0), azimuth: 10.0 }
}

test "a point in the middle of the path can be typed in without a pointer" {
  tab = open_with(circuit)
  tab.press_in(css(handle(2)), "enter")
  expect tab.is_focused("Azimuth") and tab.value("Azimuth") == "90"
}

test "the keys alone reach each point's fields and buttons, from either picture" {
  (picture, index, press) = (each("#fisheye", "#seat-view"), each(0..4), each("enter", "space"))
  tab = open_with(circuit)
  tab.press_in(css(handle(index + 1, picture: picture)), press)
  for control in [
    role(:field, "Azimuth"),
    role(:field, "Elevation"),
    role(:field, "Hold"),
    role(:field, "Cue"),
    role(:button, "Add a point"),
    role(:button, "Remove this point"),
  ] {
    if control == role(:field, "Cue") and index is 0 | 3 { continue }  // An end takes no cue.
    expect tab.is_focused(control) and tab.is_visible("Point {index + 1} of 4")
    tab.press("tab")
  }
}
