import test_tabs { BrowserTab, css }
import ../rules/examples { Example }
import ../rules/samples { climb }
import ../rules/sphere { Place }
import ./driver { enter, handle, open_with, saved_show, select, start_drag }

with test_tabs

test "the keys step, play, remove and undo, but not while someone is typing" {
  tab = open_with(climb)
  tab.type("Frame", "0")
  for letter in ["j", "l", "l"] { tab.press(letter) }
  tab.type("Words", "jkl")
  expect tab.value("Frame") == "2" and tab.is_visible("Play")
  tab.click("Add a point")
  tab.press("delete")
  expect saved_show(tab).flight.places.size == 2
  tab.press("ctrl+z")
  expect saved_show(tab).flight.places.size == 3
  tab.press("k")
  expect tab.is_visible("Pause")
  tab.click("Help")
  expect tab.is_visible("Reading the dome")
}

test "Undo in the middle of a drag takes back only the drag" {
  tab = open_with(climb)
  tab.type("Width", "50")
  start_drag(tab, "#fisheye", (240.0, 408.0), (300.0, 350.0))
  tab.press("ctrl+z")
  tab.pointer_up()
  expect saved_show(tab).flight == climb.flight and saved_show(tab).title.width == 50
}

test "Delete in the Cue field of a point with no hold does nothing" {
  tab = open_with(Example.sweep.show())
  tab.click(css(handle(2)))
  tab.click("Cue")
  tab.press("delete")
  expect saved_show(tab) == Example.sweep.show() and tab.is_disabled("Undo")
}

test "nor does it just after the hold has been taken away" {
  tab = open_with(Example.stop.show())
  tab.click(css(handle(2)))
  tab.type("Hold", "0")
  tab.press("tab")
  tab.press("delete")
  expect saved_show(tab).flight.places == [Place(-20.0, 12.0), Place(0.0, 32.0), Place(12.0, 54.0)]
}

test "nor does it after a click on the Cue of an end, which is disabled" {
  tab = open_with(Example.sweep.show())
  label = tab.bounding_box(css(".cue"))
  tab.point_at(css(".cue"), label.width - 20.0, label.height / 2.0)
  tab.pointer_down()
  tab.pointer_up()
  tab.press("delete")
  expect saved_show(tab) == Example.sweep.show()
}

test "Delete in the middle of a slide abandons it, and only removes the point" {
  tab = open_with(Example.sweep.show())
  tab.click(css(handle(2)))
  tab.click("Slide")
  start_drag(tab, "#fisheye", (240.0, 336.0), (240.0, 288.0))
  tab.press("delete")
  tab.pointer_up()
  expect saved_show(tab).flight.places == [Place(-44.0, 16.0), Place(56.0, 36.0)]
  tab.click("Undo")
  expect saved_show(tab) == Example.sweep.show() and tab.is_disabled("Undo")
}

// A point has just been added and a change undone, so Undo and Redo could each remove one.
test "no shortcut that's pressed in any text field changes the path or the playhead" {
  set_time_limit(120s)
  tab = open_with(Example.stop.show())
  for button in ["Add a point", "Remove this point", "Undo"] { tab.click(button) }
  select(tab, each(1..=4))
  (design, frame) = (saved_show(tab), tab.value("Frame"))
  for field in ["Azimuth", "Elevation", "Hold", "Cue", "Words"] {
    if tab.is_disabled(field) { continue }
    for command in commands {
      tab.press_in(field, command.keys.replace("mod", "ctrl"))
      expect saved_show(tab).flight == design.flight and tab.value("Frame") == frame
      expect tab.is_focused(field) and tab.is_visible("Play")
      tab.press("tab")
    }
  }
}

fn change_point(tab: BrowserTab, change: (Str, Str)) {
  match change {
    ("", key) => tab.press(key)
    (button, "") => tab.press_in(button, "enter")
    (field, text) => enter(tab, field, text)
  }
}

// The stop, which is point 2, is drawn at (240, 379), and the line passes (248, 353).
test "a change to the points in the middle of any drag keeps nothing of that drag" {
  set_time_limit(120s)
  (tool, from) = each(
    ("Reshape", (240.0, 379.0)),
    ("Reshape", (248.0, 353.0)),
    ("Slide", (240.0, 200.0)),
    ("Draw", (240.0, 200.0)),
  )

  // A point that's being pulled out of the line goes with the drag, and leaves nothing to change.
  is_pulled_out = from.0 == 248.0
  tab = open_with(Example.stop.show())
  for change in [
    ("", "delete"),
    ("Add a point", ""),
    ("Azimuth", "5"),
    ("Elevation", "35"),
    ("Hold", "2"),
    ("Cue", "4"),
  ] {
    if change.0 == "Cue" and (is_pulled_out or tool == "Draw") { continue }  // It's read-only.
    tab.click(tool)
    select(tab, 2)
    if not is_pulled_out { change_point(tab, change) }
    expected = saved_show(tab)
    if not is_pulled_out { tab.click("Undo") }

    select(tab, 2)
    start_drag(tab, "#fisheye", from, (140.0, 260.0))
    change_point(tab, change)
    tab.pointer_up()
    expect saved_show(tab) == expected
    if not is_pulled_out { tab.click("Undo") }
    expect saved_show(tab) == Example.stop.show() and tab.is_disabled("Undo")
  }
}
