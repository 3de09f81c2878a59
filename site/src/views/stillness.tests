// The pictures stay still from a press to its release.
import test_tabs { BoundingBox, BrowserTab, css }
import ../rules/examples { Example }
import ../rules/sphere { Place }
import ./driver { hold, is_point_near, open_with }

with test_tabs

fn pictures(tab: BrowserTab) -> List<BoundingBox> { tab.bounding_boxes(css(".dome")) }

fn scroll_to_bottom(tab: BrowserTab) { tab.scroll_by(css("#fisheye"), 0.0, 5000.0) }

test "the lean notice can go during a drag at the bottom of the page" {
  (width, height) = each((1440, 900), (1366, 768), (1920, 1080))
  tab = open_with(Example.overhead.show())
  tab.resize(width, height)
  scroll_to_bottom(tab)
  before = pictures(tab)
  expect tab.count(css("#lean")) == 1
  hold(tab, "#fisheye", (240.0, 120.0), (240.0, 336.0))
  expect tab.count(css("#lean")) == 0 and pictures(tab) == before
  tab.pointer_up()
  expect is_point_near(tab, 2, Place(0.0, 50.0)) and pictures(tab) == before
}

test "clicking a point whose number is longer leaves it where it is" {
  tab = open_with(Example.orbit.show())
  tab.resize(1224, 900)
  for _ in 0..4 { tab.click("Add a point") }
  tab.click(css(`#fisheye [aria-label="Point 1"]`))
  before = pictures(tab)
  hold(tab, "#fisheye", (318.0, 104.9), (319.4, 104.9))
  expect tab.is_visible("Point 10 of 10") and pictures(tab) == before
  tab.pointer_up()
  expect is_point_near(tab, 9, Place(150.0, 25.0)) and pictures(tab) == before
}
