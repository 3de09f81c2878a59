// What becomes of a drag when something else is done before it's released.
import json
import test_tabs { BrowserTab, css }
import ../rules/examples { Example }
import ../rules/flight { Flight }
import ../rules/samples { climb, cued_rise }
import ../rules/show { Limits, Show }
import ../rules/sphere { Place }
import ./driver {
  enter, handle, is_point_near, numbers_in, open_file, open_with, saved_show, select, start_drag,
}

with test_tabs

test "a drag that's interrupted leaves no trace" {
  tab = open_with(climb)
  start_drag(tab, "#fisheye", (240.0, 350.0), (300.0, 350.0))
  expect tab.is_visible("Point 2 of 3")
  tab.press("escape")
  tab.point_at(css("#fisheye"), 320.0, 350.0)
  tab.pointer_up()
  expect tab.is_visible("Point 2 of 2")
  expect saved_show(tab) == climb and tab.is_disabled("Undo")
}

test "a second finger doesn't take over a drag, and a canceled touch undoes it" {
  tab = open_with(climb)
  tab.finger_down(css("#fisheye"), 240.0, 408.0)
  tab.finger_move(css("#fisheye"), 300.0, 380.0)
  tab.finger_down(css("#fisheye"), 240.0, 216.0, finger: 2)
  tab.finger_move(css("#fisheye"), 100.0, 216.0, finger: 2)
  expect numbers_in(tab, handle(1), "transform")[0].is_near(300.0, 2.0)
  tab.cancel_touch()
  expect numbers_in(tab, handle(1), "transform") == [240.0, 408.0]
  expect saved_show(tab) == climb
}

test "Undo in the middle of a drag takes back only the drag" {
  tab = open_with(climb)
  tab.type("Width", "50")
  start_drag(tab, "#fisheye", (240.0, 408.0), (300.0, 350.0))
  tab.press("ctrl+z")
  tab.pointer_up()
  expect saved_show(tab).flight == climb.flight and saved_show(tab).title.width == 50
}

test "an arrow key does nothing to a drag that's under way" {
  tab = open_with(climb)
  start_drag(tab, "#fisheye", (240.0, 350.0), (300.0, 350.0))
  tab.press("up")
  tab.pointer_up()
  expect saved_show(tab).flight.places[2] == climb.flight.places[1]
  expect is_point_near(tab, 1, Place(28.6, 37.8))
}

test "Delete in the middle of a slide abandons it, and only removes the point" {
  tab = open_with(Example.sweep.show())
  tab.click(css(handle(2)))
  tab.click("Slide")
  start_drag(tab, "#fisheye", (240.0, 336.0), (240.0, 288.0))
  tab.press("delete")
  tab.pointer_up()
  expect saved_show(tab).flight.places == [Place(-44.0, 16.0), Place(56.0, 36.0)]
  tab.click("Undo")
  expect saved_show(tab) == Example.sweep.show() and tab.is_disabled("Undo")
}

// A change is a field and its entry, or a button alone, or a key alone.
fn make_change(tab: BrowserTab, change: (Str, Str)) {
  match change {
    ("", key) => tab.press(key)
    (button, "") => tab.press_in(button, "enter")
    (field, text) => enter(tab, field, text)
  }
}

// The stop, which is point 2, is drawn at (240, 379), and the line passes (248, 353).
test "a change to the points in the middle of any drag keeps nothing of that drag" {
  set_time_limit(120s)
  (tool, from) = each(
    ("Reshape", (240.0, 379.0)),
    ("Reshape", (248.0, 353.0)),
    ("Slide", (240.0, 200.0)),
    ("Draw", (240.0, 200.0)),
  )

  // A point that's being pulled out of the line goes with the drag, and leaves nothing to change.
  is_pulled_out = from.0 == 248.0
  tab = open_with(Example.stop.show())
  for change in [
    ("", "delete"),
    ("Add a point", ""),
    ("Azimuth", "5"),
    ("Elevation", "35"),
    ("Hold", "2"),
    ("Cue", "4"),
  ] {
    if change.0 == "Cue" and (is_pulled_out or tool == "Draw") { continue }  // It's read-only.
    tab.click(tool)
    select(tab, 2)
    if not is_pulled_out { make_change(tab, change) }
    expected = saved_show(tab)
    if not is_pulled_out { tab.click("Undo") }

    select(tab, 2)
    start_drag(tab, "#fisheye", from, (140.0, 260.0))
    make_change(tab, change)
    tab.pointer_up()
    expect saved_show(tab) == expected
    if not is_pulled_out { tab.click("Undo") }
    expect saved_show(tab) == Example.stop.show() and tab.is_disabled("Undo")
  }
}

// The drag halves the climb, which would then be gentle in 9 seconds, and not in the 8 that it has.
test "slowing down during a drag goes by the path that's left when the drag is abandoned" {
  tab = open_with(Show { ..climb, limits: Limits { speed: 7 } })
  start_drag(tab, "#fisheye", (240.0, 216.0), (240.0, 312.0))
  tab.press_in("Slow it down for every seat", "enter")
  tab.pointer_up()
  expect saved_show(tab).flight.places == climb.flight.places
  expect saved_show(tab).flight.seconds == 17 and tab.is_visible("0 too fast")
}

// The rise's stop, which is point 2, is drawn at (240, 360).
fn drag_the_stop(tab: BrowserTab) {
  start_drag(tab, "#fisheye", (240.0, 360.0), (360.0, 240.0))
  expect tab.value("Azimuth") == "90"
}

test "a setting, a file or another tab's change in the middle of a drag abandons it" {
  shorter = Show { ..cued_rise, flight: Flight { ..cued_rise.flight, seconds: 8 } }
  tab = open_with(cued_rise)
  tab.click("Motion")
  drag_the_stop(tab)
  match each("setting", "file", "tab") {
    "setting" => tab.type("Duration", "8")
    "file" => open_file(tab, "shorter.json", json.encode(shorter))
    else => tab.store(:unsent, "show", json.encode(shorter))
  }

  tab.pointer_up()
  expect saved_show(tab) == shorter
}

test "a hold or a slowing down that's refused in the middle of a drag still abandons it" {
  design = Show { ..cued_rise, limits: Limits { speed: 2 } }
  tab = open_with(design)
  drag_the_stop(tab)
  make_change(tab, each(("Hold", "-1"), ("Hold", "9"), ("Slow it down for every seat", "")))
  tab.pointer_up()
  expect tab.count(css(".toast")) == 1 and saved_show(tab) == design
}

test "a duration or a blank angle that's refused in the middle of a drag leaves it going" {
  tab = open_with(cued_rise)
  tab.click("Motion")
  drag_the_stop(tab)
  if each(true, false) { tab.type("Duration", "7") } else { enter(tab, "Azimuth", "") }
  tab.pointer_up()
  expect tab.count(css(".toast")) == 1 and is_point_near(tab, 1, Place(90.0, 40.0))
}
