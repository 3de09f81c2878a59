// Dragging in the pictures, with each of the three tools.
import test_tabs { css }
import ../rules/examples { Example }
import ../rules/flight { Flight, Places }
import ../rules/samples { circuit, climb, in_starting_theater }
import ../rules/sphere { Place }
import ./driver {
  enter, handle, is_point_near, numbers_in, open_with, saved_show, select, start_drag,
}

with test_tabs

// Where the climb's first point is drawn in the fisheye, at 2.4 units to a degree.
const start = (240.0, 408.0)

test "a drag in the fisheye is one step to undo, and outlasts a reload" {
  tab = open_with(climb)
  start_drag(tab, "#fisheye", start, (300.0, 300.0))
  tab.point_at(css("#fisheye"), 384.0, 240.0)
  tab.pointer_up()
  expect is_point_near(tab, 0, Place(90.0, 30.0))
  tab.click("Undo")
  expect saved_show(tab) == climb and tab.is_disabled("Undo")
  tab.click("Redo")
  tab.reload()
  expect numbers_in(tab, handle(1), "transform")[0].is_near(384.0, 2.0)
}

test "a point that's dragged in the seat's view lands under the pointer" {
  tab = open_with(climb)
  tab.type("Frame", "180")
  if each(false, true) { tab.click("Follow the title") }
  at = numbers_in(tab, handle(2, picture: "#seat-view"), "transform")
  start_drag(tab, "#seat-view", (at[0], at[1]), (500.0, 200.0))
  moved = numbers_in(tab, handle(2, picture: "#seat-view"), "transform")
  expect moved[0].is_near(500.0, 2.0) and moved[1].is_near(200.0, 2.0)
  tab.pointer_up()
  expect saved_show(tab).flight.places[1].azimuth > 10.0
}

test "a level title that's dragged up to the zenith keeps its rotation" {
  flight = Flight { places: [Place(40.0, 20.0), Place(0.0, 60.0)], upright: :rim }
  tab = open_with(in_starting_theater(flight))
  start_drag(tab, "#fisheye", (240.0, 312.0), (238.0, 241.0))
  tab.pointer_up()
  tab.type("Frame", "359")
  expect tab.texts(css(".readings dd"))[2] == "-40.0°"
  expect tab.texts(css(".legend li"))[0] == "0 too fast"
}

test "where two points coincide, the one on top is dragged, selected and removed" {
  tab = open_with(circuit)
  start_drag(tab, "#fisheye", start, (150.0, 350.0))
  tab.pointer_up()
  expect tab.is_visible("Point 4 of 4") and is_point_near(tab, 3, Place(-39.3, 30.8))
  tab.press("delete")
  expect saved_show(tab).flight.places == circuit.flight.places[..3]
}

// The presses are on either of two handles that overlap, just beside one, and on the line.
test "whichever point a drag moves is the one that the fields and the keys then act on" {
  set_time_limit(120s)
  picture = each("#fisheye", "#seat-view")
  (right, down) = each((0.0, 0.0), (8.0, 0.0), (-11.0, 0.0), (0.0, -40.0))
  tab = open_with(climb.with_places([Place(0.0, 20.0), Place(0.0, 60.0), Place(2.0, 20.0)]))
  at = numbers_in(tab, handle(1, picture: picture), "transform")
  start_drag(tab, picture, (at[0] + right, at[1] + down), (at[0] - 90.0, at[1] - 20.0))
  tab.pointer_up()

  dragged = saved_show(tab).flight.places
  moved = dragged.find_where(it => it.azimuth < 0.0) else panic("a point has gone left")
  expect tab.is_visible("Point {moved + 1} of {dragged.size}")
  tab.press("up")
  for i, place in saved_show(tab).flight.places { expect (place != dragged[i]) == (i == moved) }
}

test "a drawn stroke replaces the path, which can then be slid" {
  tab = open_with(climb)
  tab.click("Draw")
  start_drag(tab, "#fisheye", (120.0, 240.0), (360.0, 240.0))
  tab.pointer_up()
  expect is_point_near(tab, 0, Place(-90.0, 40.0)) and is_point_near(tab, 4, Place(90.0, 40.0))
  expect tab.attribute("Reshape", "aria-pressed") == "true"
  tab.click("Slide")
  start_drag(tab, "#fisheye", (264.0, 240.0), (288.0, 240.0))
  tab.pointer_up()
  expect is_point_near(tab, 0, Place(-90.0, 50.0)) and is_point_near(tab, 4, Place(90.0, 30.0))
}

test "a title can turn in a hold at the zenith of a drawn path, and be too fast for nobody" {
  tab = open_with(Example.overhead.show())
  tab.click("Draw")
  start_drag(tab, "#fisheye", (240.0, 369.6), (240.0, 108.0))
  tab.pointer_up()
  expect saved_show(tab).flight.places.map(it => it.elevation > 88.0)
    == [false, false, true, false, false]
  select(tab, 3)
  enter(tab, "Hold", "6")
  expect tab.value("Elevation") == "90" and tab.is_visible("0 too fast")
}

// In the fisheye, (0, 70) is drawn at y = 288, and (0, 30) at y = 384.
test "sliding against the rim changes the path's shape once it's let go, and Undo mends it" {
  sweep = Example.sweep.show()
  tab = open_with(sweep)
  tab.click("Slide")
  start_drag(tab, "#fisheye", (240.0, 288.0), (240.0, 384.0))
  tab.pointer_up()
  expect saved_show(tab).flight.places[0].elevation == 0.0
  start_drag(tab, "#fisheye", (240.0, 384.0), (240.0, 288.0))
  tab.pointer_up()
  expect is_point_near(tab, 0, Place(-51.0, 27.8))
  for i in 1..3 { expect is_point_near(tab, i, sweep.flight.places[i]) }
  for _ in 0..2 { tab.click("Undo") }
  expect saved_show(tab) == sweep
}

test "sliding against the rim and back in one drag keeps the path's shape" {
  sweep = Example.sweep.show()
  tab = open_with(sweep)
  tab.click("Slide")
  start_drag(tab, "#fisheye", (240.0, 288.0), (240.0, 384.0))
  expect tab.value("Elevation") == "0"
  tab.point_at(css("#fisheye"), 240.0, 288.0)
  tab.pointer_up()
  for i, place in sweep.flight.places { expect is_point_near(tab, i, place) }
}

test "a typed angle is kept when a finger goes straight on to another point" {
  tab = open_with(climb)
  tab.type("Azimuth", "-35")
  tab.finger_down(css("#fisheye"), 240.0, 216.0)
  tab.finger_move(css("#fisheye"), 384.0, 240.0)
  tab.finger_up()
  expect saved_show(tab).flight.places[0] == Place(-35.0, 20.0)
  expect is_point_near(tab, 1, Place(90.0, 30.0))
}

// Types an angle and then drags, and returns the path that's left.
fn typed_then_dragged(
  entry: (Str, Str),
  tool: Str,
  from: (F64, F64),
  presses_enter: Bool,
) -> Places {
  tab = open_with(climb)
  tab.click(tool)
  tab.type(entry.0, entry.1)
  if presses_enter { tab.press("enter") }
  tab.finger_down(css("#fisheye"), from.0, from.1)
  tab.finger_move(css("#fisheye"), 384.0, 240.0)
  tab.finger_up()
  tab.click("Reshape")
  places = saved_show(tab).flight.places
  tab.close()
  places
}

// The point moves so little that it's still under a finger at `start`.
test "any drag by a finger ends an entry, just as Enter does" {
  set_time_limit(120s)
  entry = each(("Azimuth", "2"), ("Elevation", "22"))
  (tool, from) = each(
    ("Reshape", (240.0, 216.0)),
    ("Reshape", (240.0, 240.0)),
    ("Reshape", start),
    ("Slide", start),
    ("Draw", start),
  )
  expect typed_then_dragged(entry, tool, from, false) == typed_then_dragged(entry, tool, from, true)
}
