import test_tabs { css, open_tab, role, wait }
import ../rules/examples { Example }
import ../rules/flight { Flight, Places }
import ../rules/samples { climb, in_starting_theater, stop_at, the_rise }
import ./driver {
  enter, handle, is_point_near, numbers_in, open_with, saved_show, select, start_drag,
}

with test_tabs

// Where the climb's first point is drawn in the fisheye, at 2.4 units to a degree.
const start = (240.0, 408.0)

test "a drag in the fisheye is one step to undo, and outlasts a reload" {
  tab = open_with(climb)
  start_drag(tab, "#fisheye", start, (300.0, 300.0))
  tab.point_at(css("#fisheye"), 384.0, 240.0)
  tab.pointer_up()
  expect is_point_near(tab, 0, Place(90.0, 30.0))
  tab.click("Undo")
  expect saved_show(tab) == climb and tab.is_disabled("Undo")
  tab.click("Redo")
  tab.reload()
  expect numbers_in(tab, handle(1), "transform")[0].is_near(384.0, 2.0)
}

test "a point that's dragged in the seat's view lands under the pointer" {
  tab = open_with(climb)
  tab.type("Frame", "180")
  if each(false, true) { tab.click("Follow the title") }
  at = numbers_in(tab, handle(2, picture: "#seat-view"), "transform")
  start_drag(tab, "#seat-view", (at[0], at[1]), (500.0, 200.0))
  moved = numbers_in(tab, handle(2, picture: "#seat-view"), "transform")
  expect moved[0].is_near(500.0, 2.0) and moved[1].is_near(200.0, 2.0)
  tab.pointer_up()
  expect saved_show(tab).flight.places[1].azimuth > 10.0
}

test "a drawn stroke replaces the path, which can then be slid" {
  tab = open_with(climb)
  tab.click("Draw")
  start_drag(tab, "#fisheye", (120.0, 240.0), (360.0, 240.0))
  tab.pointer_up()
  expect is_point_near(tab, 0, Place(-90.0, 40.0)) and is_point_near(tab, 4, Place(90.0, 40.0))
  expect tab.attribute("Reshape", "aria-pressed") == "true"
  tab.click("Slide")
  start_drag(tab, "#fisheye", (264.0, 240.0), (288.0, 240.0))
  tab.pointer_up()
  expect is_point_near(tab, 0, Place(-90.0, 50.0)) and is_point_near(tab, 4, Place(90.0, 30.0))
}

// In the fisheye, (0, 70) is drawn at y = 288, and (0, 30) at y = 384.
test "sliding against the rim changes the path's shape once it's let go, and Undo mends it" {
  sweep = Example.sweep.show()
  tab = open_with(sweep)
  tab.click("Slide")
  start_drag(tab, "#fisheye", (240.0, 288.0), (240.0, 384.0))
  tab.pointer_up()
  expect saved_show(tab).flight.places[0].elevation == 0.0
  start_drag(tab, "#fisheye", (240.0, 384.0), (240.0, 288.0))
  tab.pointer_up()
  expect is_point_near(tab, 0, Place(-51.0, 27.8))
  for i in 1..3 { expect is_point_near(tab, i, sweep.flight.places[i]) }
  for _ in 0..2 { tab.click("Undo") }
  expect saved_show(tab) == sweep
}

test "sliding against the rim and back in one drag keeps the path's shape" {
  sweep = Example.sweep.show()
  tab = open_with(sweep)
  tab.click("Slide")
  start_drag(tab, "#fisheye", (240.0, 288.0), (240.0, 384.0))
  expect tab.value("Elevation") == "0"
  tab.point_at(css("#fisheye"), 240.0, 288.0)
  tab.pointer_up()
  for i, place in sweep.flight.places { expect is_point_near(tab, i, place) }
}

test "a title can turn in a hold at the zenith of a drawn path, and be too fast for nobody" {
  tab = open_with(Example.overhead.show())
  tab.click("Draw")
  start_drag(tab, "#fisheye", (240.0, 369.6), (240.0, 108.0))
  tab.pointer_up()
  expect saved_show(tab).flight.places.map(it => it.elevation > 88.0)
    == [false, false, true, false, false]
  select(tab, 3)
  enter(tab, "Hold", "6")
  expect tab.value("Elevation") == "90" and tab.is_visible("0 too fast")
}

test "points can be added, nudged and removed without a pointer" {
  tab = open_with(climb)
  expect tab.is_disabled("Remove this point")
  tab.click("Add a point")
  expect tab.is_visible("Point 2 of 3") and is_point_near(tab, 1, Place(0.0, 60.0))
  tab.click("Remove this point")
  expect saved_show(tab) == climb
  tab.press_in(css(handle(1)), "up")
  expect saved_show(tab).flight.places[0] == Place(0.0, 22.0)
}

test "a point that's added at the last goes before it, until the path has 24" {
  set_time_limit(120s)
  tab = open_tab("/")
  select(tab, 3)
  tab.click("Add a point")
  expect saved_show(tab).flight.places[2] == Place(27.8, 61.0) and tab.is_visible("Point 3 of 4")
  for _ in 0..20 { tab.click("Add a point") }
  expect saved_show(tab).flight.places.size == 24 and tab.is_disabled("Add a point")
}

test "a point that's nudged over the zenith doesn't snap to it" {
  tab = open_with(Example.sweep.show().with_places([Place(0.0, 87.0), Place(90.0, 20.0)]))
  tab.press_in(css(handle(1)), "up")
  expect saved_show(tab).flight.places[0] == Place(0.0, 89.0)
  tab.press("up")
  expect saved_show(tab).flight.places[0] == Place(180.0, 89.0)
}

test "a typed angle moves the point, unless it's blank or off the dome" {
  tab = open_with(climb)
  tab.type("Azimuth", "-35.5")
  enter(tab, "Elevation", each("95", "", "high"))
  expect saved_show(tab).flight.places[0] == Place(-35.5, 20.0)
}

// Types an entry at point 2, and returns all that the page says about it.
fn refusal_of(field: Str, text: Str, leaves_by: Str = "enter") -> List<Text> {
  tab = open_with(Example.stop.show())
  select(tab, 2)
  before = tab.value(field)
  tab.type(field, text)
  tab.press(leaves_by)
  tab.focus("Words")
  expect saved_show(tab) == Example.stop.show() and tab.is_disabled("Undo")
  expect tab.value(field) == before
  tab.texts(css(".toast, #notices"))
    .map(it => Text(it.replace("×", "").trim()))
    .filter(it => it != "")
}

const azimuth_takes = "An azimuth has to be from -180 to 180."
const elevation_takes = "An elevation has to be from 0 to 90."
const hold_takes = "A hold has to be in seconds, to a tenth."
const cue_takes = "A cue has to be in seconds, to a tenth, or blank."

test "an entry that's refused is told what would do, and changes nothing" {
  (field, text, takes) = each(
    ("Azimuth", "270", azimuth_takes),
    ("Elevation", "95", elevation_takes),
    ("Elevation", "-5", elevation_takes),
    ("Hold", "3.25", hold_takes),
    ("Hold", "x", hold_takes),
    ("Cue", "5.25", cue_takes),
  )
  expect refusal_of(field, text) == [takes]
}

test "each field says what it takes, whatever is wrong with an entry and however it's ended" {
  set_time_limit(120s)
  (field, takes) = each(
    ("Azimuth", azimuth_takes),
    ("Elevation", elevation_takes),
    ("Hold", hold_takes),
    ("Cue", cue_takes),
  )
  text = each("", "NaN", "2°", "-180.05", "1e999", "1,5")
  if field == "Cue" and text == "" { return }  // That clears the cue.
  expect refusal_of(field, text, leaves_by: each("enter", "tab")) == [takes]
}

test "an entry that could be two numbers is told so, and what the field takes" {
  expect refusal_of("Azimuth", "1,000")
    == ["Azimuth: That could be two numbers. Write 1000 or 1.000. {azimuth_takes}"]
}

test "a field says what it takes at each bad entry, and then takes a good one" {
  tab = open_with(climb)
  for _ in 0..2 {
    enter(tab, "Azimuth", "270")
    expect tab.has_text(css(".toast"), azimuth_takes)
    tab.click(css(".toast button"))
    wait(1s)
    expect tab.count(css(".toast")) == 0
  }

  enter(tab, "Azimuth", "27")
  expect saved_show(tab).flight.places[0] == Place(27.0, 20.0) and tab.count(css(".toast")) == 0
}

test "a change in another tab shows here, and Undo can't erase it" {
  tab = open_with(climb)
  enter(tab, "Azimuth", "10")
  expect tab.is_enabled("Undo")
  other = open_tab("/")
  enter(other, "Elevation", "45")
  expect tab.value("Elevation") == "45" and tab.is_disabled("Undo")
  expect saved_show(tab).flight.places[0] == Place(10.0, 45.0)
}

test "a level title that's dragged up to the zenith keeps its rotation" {
  flight = Flight { places: [Place(40.0, 20.0), Place(0.0, 60.0)], upright: :rim }
  tab = open_with(in_starting_theater(flight))
  start_drag(tab, "#fisheye", (240.0, 312.0), (238.0, 241.0))
  tab.pointer_up()
  tab.type("Frame", "359")
  expect tab.texts(css(".readings dd"))[2] == "-40.0°"
  expect tab.texts(css(".legend li"))[0] == "0 too fast"
}

// It ends where it starts, so the last point is drawn on top of the first.
const circuit =
  climb.with_places([Place(0.0, 20.0), Place(90.0, 40.0), Place(180.0, 40.0), Place(0.0, 20.0)])

test "where two points coincide, the one on top is dragged, selected and removed" {
  tab = open_with(circuit)
  start_drag(tab, "#fisheye", start, (150.0, 350.0))
  tab.pointer_up()
  expect tab.is_visible("Point 4 of 4") and is_point_near(tab, 3, Place(-39.3, 30.8))
  tab.press("delete")
  expect saved_show(tab).flight.places == circuit.flight.places[..3]
}

// The presses are on either of two handles that overlap, just beside one, and on the line.
test "whichever point a drag moves is the one that the fields and the keys then act on" {
  set_time_limit(120s)
  picture = each("#fisheye", "#seat-view")
  (right, down) = each((0.0, 0.0), (8.0, 0.0), (-11.0, 0.0), (0.0, -40.0))
  tab = open_with(climb.with_places([Place(0.0, 20.0), Place(0.0, 60.0), Place(2.0, 20.0)]))
  at = numbers_in(tab, handle(1, picture: picture), "transform")
  start_drag(tab, picture, (at[0] + right, at[1] + down), (at[0] - 90.0, at[1] - 20.0))
  tab.pointer_up()

  dragged = saved_show(tab).flight.places
  moved = dragged.find_where(it => it.azimuth < 0.0) else panic("a point has gone left")
  expect tab.is_visible("Point {moved + 1} of {dragged.size}")
  tab.press("up")
  for i, place in saved_show(tab).flight.places { expect (place != dragged[i]) == (i == moved) }
}

test "a typed angle is kept when a finger goes straight on to another point" {
  tab = open_with(climb)
  tab.type("Azimuth", "-35")
  tab.finger_down(css("#fisheye"), 240.0, 216.0)
  tab.finger_move(css("#fisheye"), 384.0, 240.0)
  tab.finger_up()
  expect saved_show(tab).flight.places[0] == Place(-35.0, 20.0)
  expect is_point_near(tab, 1, Place(90.0, 30.0))
}

// Types an angle and then drags, and returns the path that's left.
fn typed_then_dragged(
  entry: (Str, Str),
  tool: Str,
  from: (F64, F64),
  presses_enter: Bool,
) -> Places {
  tab = open_with(climb)
  tab.click(tool)
  tab.type(entry.0, entry.1)
  if presses_enter { tab.press("enter") }
  tab.finger_down(css("#fisheye"), from.0, from.1)
  tab.finger_move(css("#fisheye"), 384.0, 240.0)
  tab.finger_up()
  tab.click("Reshape")
  places = saved_show(tab).flight.places
  tab.close()
  places
}

// The point moves so little that it's still under a finger at `start`.
test "any drag by a finger ends an entry, just as Enter does" {
  set_time_limit(120s)
  entry = each(("Azimuth", "2"), ("Elevation", "22"))
  (tool, from) = each(
    ("Reshape", (240.0, 216.0)),
    ("Reshape", (240.0, 240.0)),
    ("Reshape", start),
    ("Slide", start),
    ("Draw", start),
  )
  expect typed_then_dragged(entry, tool, from, false) == typed_then_dragged(entry, tool, from, true)
}

test "a point in the middle of the path can be typed in without a pointer" {
  tab = open_with(circuit)
  tab.press_in(css(handle(2)), "enter")
  expect tab.is_focused("Azimuth") and tab.value("Azimuth") == "90"
}

test "the keys alone reach each point's fields and buttons, from either picture" {
  (picture, index, press) = (each("#fisheye", "#seat-view"), each(0..4), each("enter", "space"))
  tab = open_with(circuit)
  tab.press_in(css(handle(index + 1, picture: picture)), press)
  for control in [
    role(:field, "Azimuth"),
    role(:field, "Elevation"),
    role(:field, "Hold"),
    role(:field, "Cue"),
    role(:button, "Add a point"),
    role(:button, "Remove this point"),
  ] {
    if control == role(:field, "Cue") and index is 0 | 3 { continue }  // An end takes no cue.
    expect tab.is_focused(control) and tab.is_visible("Point {index + 1} of 4")
    tab.press("tab")
  }
}

test "a stop that's typed or nudged keeps its hold and its cue" {
  tab = open_with(in_starting_theater(Flight { places: the_rise(cue: 3.0) }))
  tab.press_in(css(handle(2)), "up")
  expect saved_show(tab).flight.places[1] == stop_at(42.0, 4.0, cue: 3.0)
  tab.type("Elevation", "45")
  enter(tab, "Azimuth", "10")
  expect saved_show(tab).flight.places[1] == Place { ..stop_at(45.0, 4.0, cue: 3.0), azimuth: 10.0 }
}
