// The pictures stay still from a press to its release.
import json
import random { Rng }
import test_tabs { BoundingBox, BrowserTab, css }
import ../rules/examples { Example }
import ../rules/flight { Flight, Places }
import ../rules/samples { climb, stop_at, with_growth }
import ../rules/show { Show }
import ../rules/sphere { Place }
import ./driver { handle, is_point_near, open_with, select, start_drag }

with test_tabs

fn pictures(tab: BrowserTab) -> List<BoundingBox> { tab.bounding_boxes(css(".dome")) }

fn scroll_to_bottom(tab: BrowserTab) { tab.scroll_by(css("#fisheye"), 0.0, 5000.0) }

// The level title stops short of the zenith, until its last point is dragged over it.
test "the lean notice follows a drag, and doesn't move the picture from under the pointer" {
  places = [Place(0.0, 20.0), Place(0.0, 60.0)]
  tab = open_with(Show { ..climb, flight: Flight { places, upright: :rim } })
  tab.resize(each(390, 1440), 900)
  before = tab.bounding_box(css("#fisheye"))
  expect tab.count(css("#lean")) == 0
  start_drag(tab, "#fisheye", (240.0, 312.0), (240.0, 140.0))
  expect tab.count(css("#lean")) == 1 and tab.bounding_box(css("#fisheye")) == before
  tab.press("escape")
  expect tab.count(css("#lean")) == 0
}

test "the lean notice can go during a drag at the bottom of the page" {
  (width, height) = each((1440, 900), (1366, 768), (1920, 1080))
  tab = open_with(Example.overhead.show())
  tab.resize(width, height)
  scroll_to_bottom(tab)

  // The test's pointer scrolls the whole picture into view as it arrives.
  tab.point_at(css("#fisheye"), 240.0, 120.0)
  before = pictures(tab)
  expect tab.count(css("#lean")) == 1
  start_drag(tab, "#fisheye", (240.0, 120.0), (240.0, 336.0))
  expect tab.count(css("#lean")) == 0 and pictures(tab) == before
  tab.pointer_up()
  expect is_point_near(tab, 2, Place(0.0, 50.0)) and pictures(tab) == before
}

test "clicking a point whose number is longer leaves it where it is" {
  tab = open_with(Example.orbit.show())
  tab.resize(1224, 900)
  for _ in 0..4 { tab.click("Add a point") }
  tab.click(css(handle(1)))
  before = pictures(tab)
  start_drag(tab, "#fisheye", (318.0, 104.9), (319.4, 104.9))
  expect tab.is_visible("Point 10 of 10") and pictures(tab) == before
  tab.pointer_up()
  expect is_point_near(tab, 9, Place(150.0, 25.0)) and pictures(tab) == before
}

test "taking hold of a stop doesn't move the picture from under the pointer" {
  set_time_limit(120s)
  places: Places = [Place(0.0, 10.0), stop_at(40.0, 4.0, cue: 50.0), Place(0.0, 60.0)]
  tab = open_with(Show { ..climb, flight: Flight { places, seconds: 60, frame_rate: 60 } })
  tab.resize(each(360, 768, 1024, 1440), 900)
  before = tab.bounding_box(css("#fisheye"))
  start_drag(tab, "#fisheye", (240.0, 360.0), (260.0, 360.0))
  expect tab.texts(css("#stop-times"))
    == ["Arrives at 50.0 s, frame 3000. Leaves at 54.0 s, frame 3240."]
  expect tab.bounding_box(css("#fisheye")) == before
  expect not tab.overflows_horizontally(css("html"))
}

// These differ in all that the page makes room for: the notice, stops, the width and the points.
fn shows() -> List<Show> {
  (overhead, stop) = (Example.overhead.show(), Example.stop.show())
  [
    overhead,
    with_growth(stop, 1),
    overhead.with_places(List.filled_by(24, i => Place(F64(i) * 15.0 - 180.0, 70.0))),
    climb,
  ]
}

fn disturb(tab: BrowserTab, picture: Str, edit chance: Rng) {
  keys = ["escape", "delete", "ctrl+z", "shift+tab", "tab", "enter", "end"]
  match chance.below(4) {
    0 => tab.press(keys[chance.below(keys.size)])
    1 => tab.store(:unsent, "show", json.encode(shows()[chance.below(4)]))
    else => tab.point_at(css(picture), F64(chance.between(0, 480)), F64(chance.between(0, 480)))
  }
}

test "nothing that happens during a press moves the pictures, in any window, however it's scrolled" {
  set_time_limit(120s)
  var chance = random.new(u64(each(0..8)))
  tab = open_with(shows()[chance.below(4)])
  for _ in 0..3 {
    tab.resize(chance.between(360, 2000), chance.between(500, 1100))
    tab.click(["Reshape", "Slide", "Draw"][chance.below(3)])
    picture = ["#fisheye", "#seat-view"][chance.below(2)]
    tab.scroll_by(css(picture), 0.0, [0.0, 60.0, 5000.0][chance.below(3)])
    tab.point_at(css(picture), 240.0, 240.0)
    before = pictures(tab)
    tab.pointer_down()
    for _ in 0..6 {
      disturb(tab, picture, edit chance)
      expect pictures(tab) == before
    }

    tab.pointer_up()
  }
}

test "the entry that a press ends doesn't move the pictures, though it takes the lean notice away" {
  is_finger = each(false, true)
  tab = open_with(Example.overhead.show())
  tab.resize(1440, 900)
  select(tab, 3)
  tab.type("Azimuth", "0")
  scroll_to_bottom(tab)
  before = pictures(tab)
  if is_finger {
    tab.finger_down(css("#fisheye"), 240.0, 408.0)
  } else {
    start_drag(tab, "#fisheye", (240.0, 408.0), (240.0, 408.0))
  }

  expect tab.count(css("#lean")) == 0 and pictures(tab) == before
}

test "the pictures scroll with the page again after the release, even one behind a dialog" {
  tab = open_with(climb)
  tab.resize(1440, 600)
  start_drag(tab, "#fisheye", (240.0, 408.0), (300.0, 408.0))
  has_dialog = each(false, true)
  if has_dialog { tab.press("?") }
  tab.pointer_up()
  if has_dialog { tab.click("Close") }
  before = pictures(tab)[0].y
  tab.scroll_by(css("#fisheye"), 0.0, 40.0)
  expect pictures(tab)[0].y == before - 40.0
}
