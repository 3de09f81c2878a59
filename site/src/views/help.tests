import test_tabs { css }
import ../rules/samples { climb }
import ./driver { hold, open_with, saved_show }

with test_tabs

test "the keys step, play, remove and undo, but not while someone is typing" {
  tab = open_with(climb)
  tab.type("Frame", "0")
  for letter in ["j", "l", "l"] { tab.press(letter) }
  tab.type("Words", "jkl")
  expect tab.value("Frame") == "2" and tab.is_visible("Play")
  tab.click("Add a point")
  tab.press("delete")
  expect saved_show(tab).flight.places.size == 2
  tab.press("ctrl+z")
  expect saved_show(tab).flight.places.size == 3
  tab.press("k")
  expect tab.is_visible("Pause")
  tab.click("Help")
  expect tab.is_visible("Reading the dome")
}

test "Undo in the middle of a drag takes back only the drag" {
  tab = open_with(climb)
  tab.type("Width", "50")
  hold(tab, "#fisheye", (240.0, 408.0), (300.0, 350.0))
  tab.press("ctrl+z")
  tab.pointer_up()
  expect saved_show(tab).flight == climb.flight and saved_show(tab).title.width == 50
}
