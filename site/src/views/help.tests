import test_tabs { css }
import ../rules/examples { Example }
import ../rules/samples { climb }
import ../rules/sphere { Place }
import ./driver { handle, open_with, saved_show, select }

with test_tabs

test "the keys step, play, remove and undo, but not while someone is typing" {
  tab = open_with(climb)
  tab.type("Frame", "0")
  for letter in ["j", "l", "l"] { tab.press(letter) }
  tab.type("Words", "jkl")
  expect tab.value("Frame") == "2" and tab.is_visible("Play")
  tab.click("Add a point")
  tab.press("delete")
  expect saved_show(tab).flight.places.size == 2
  tab.press("ctrl+z")
  expect saved_show(tab).flight.places.size == 3
  tab.press("k")
  expect tab.is_visible("Pause")
  tab.click("Help")
  expect tab.is_visible("Reading the dome")
}

test "Delete in the Cue field of a point with no hold does nothing" {
  tab = open_with(Example.sweep.show())
  tab.click(css(handle(2)))
  tab.click("Cue")
  tab.press("delete")
  expect saved_show(tab) == Example.sweep.show() and tab.is_disabled("Undo")
}

test "Delete in the Cue field does nothing just after the hold has been taken away" {
  tab = open_with(Example.stop.show())
  tab.click(css(handle(2)))
  tab.type("Hold", "0")
  tab.press("tab")
  tab.press("delete")
  expect saved_show(tab).flight.places == [Place(-20.0, 12.0), Place(0.0, 32.0), Place(12.0, 54.0)]
}

test "Delete does nothing after a click on the Cue of an end, which is disabled" {
  tab = open_with(Example.sweep.show())
  label = tab.bounding_box(css(".cue"))
  tab.point_at(css(".cue"), label.width - 20.0, label.height / 2.0)
  tab.pointer_down()
  tab.pointer_up()
  tab.press("delete")
  expect saved_show(tab) == Example.sweep.show()
}

// A point has just been added and a change undone, so Undo and Redo could each remove one.
test "no shortcut that's pressed in any text field changes the path or the playhead" {
  set_time_limit(120s)
  tab = open_with(Example.stop.show())
  for button in ["Add a point", "Remove this point", "Undo"] { tab.click(button) }
  select(tab, each(1..=4))
  (design, frame) = (saved_show(tab), tab.value("Frame"))
  for field in ["Azimuth", "Elevation", "Hold", "Cue", "Words"] {
    if tab.is_disabled(field) { continue }
    for command in commands {
      tab.press_in(field, command.keys.replace("mod", "ctrl"))
      expect saved_show(tab).flight == design.flight and tab.value("Frame") == frame
      expect tab.is_focused(field) and tab.is_visible("Play")
      tab.press("tab")
    }
  }
}
