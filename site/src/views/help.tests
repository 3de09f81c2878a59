import test_tabs { BrowserTab, css }
import ../rules/examples { Example }
import ../rules/samples { climb }
import ../rules/sphere { Place }
import ./driver { hold, open_with, saved_show }

with test_tabs

test "the keys step, play, remove and undo, but not while someone is typing" {
  tab = open_with(climb)
  tab.type("Frame", "0")
  for letter in ["j", "l", "l"] { tab.press(letter) }
  tab.type("Words", "jkl")
  expect tab.value("Frame") == "2" and tab.is_visible("Play")
  tab.click("Add a point")
  tab.press("delete")
  expect saved_show(tab).flight.places.size == 2
  tab.press("ctrl+z")
  expect saved_show(tab).flight.places.size == 3
  tab.press("k")
  expect tab.is_visible("Pause")
  tab.click("Help")
  expect tab.is_visible("Reading the dome")
}

test "Undo in the middle of a drag takes back only the drag" {
  tab = open_with(climb)
  tab.type("Width", "50")
  hold(tab, "#fisheye", (240.0, 408.0), (300.0, 350.0))
  tab.press("ctrl+z")
  tab.pointer_up()
  expect saved_show(tab).flight == climb.flight and saved_show(tab).title.width == 50
}

fn select(tab: BrowserTab, point: Int) { tab.click(css("#fisheye [aria-label=\"Point {point}\"]")) }

test "Delete in the Cue field of a point with no hold does nothing" {
  tab = open_with(Example.sweep.show())
  select(tab, 2)
  tab.click("Cue")
  tab.press("delete")
  expect saved_show(tab) == Example.sweep.show() and tab.is_disabled("Undo")
}

test "nor does it just after the hold has been taken away" {
  tab = open_with(Example.stop.show())
  select(tab, 2)
  tab.type("Hold", "0")
  tab.press("tab")
  tab.press("delete")
  expect saved_show(tab).flight.places == [Place(-20.0, 12.0), Place(0.0, 32.0), Place(12.0, 54.0)]
}

test "Delete in the middle of a slide abandons it, and only removes the point" {
  tab = open_with(Example.sweep.show())
  select(tab, 2)
  tab.click("Slide")
  hold(tab, "#fisheye", (240.0, 336.0), (240.0, 288.0))
  tab.press("delete")
  tab.pointer_up()
  expect saved_show(tab).flight.places == [Place(-44.0, 16.0), Place(56.0, 36.0)]
  tab.click("Undo")
  expect saved_show(tab) == Example.sweep.show() and tab.is_disabled("Undo")
}
