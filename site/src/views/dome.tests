import test_tabs { BrowserTab, css }
import ../rules/samples { climb }
import ./driver { numbers_in, open_with }

with test_tabs

fn climb_from_front_row() -> BrowserTab {
  tab = open_with(climb)
  tab.click(css("#seat-0-1"))
  tab.type("Frame", "0")
  tab
}

fn ends_of(tab: BrowserTab, selector: Str) -> List<F64> {
  numbers = numbers_in(tab, selector, "d")
  numbers[..2] + numbers[numbers.size - 2..]
}

// The climb goes up the fisheye from y = 408 to y = 216, in 239 equal steps.
test "the fisheye draws the path, its seconds, and where it troubles the seat" {
  tab = climb_from_front_row()
  expect ends_of(tab, "#fisheye .whole") == [240.0, 408.0, 240.0, 216.0]
  expect ends_of(tab, "#fisheye .ticks") == [240.0, 408.0, 240.0, 239.3]
  expect ends_of(tab, "#fisheye .too-fast") == [240.0, 408.0, 240.0, 378.3]
  expect ends_of(tab, "#fisheye .out-of-range") == [240.0, 289.9, 240.0, 216.0]
}

// From seat A2 the climb starts 1.37° above the gaze, and ends 77.16° above it.
test "the seat's view draws the path and the edge of the range from that seat's eye" {
  tab = climb_from_front_row()
  expect ends_of(tab, "#seat-view .whole") == [360.0, 285.4, 360.0, -13.1]
  edge = numbers_in(tab, "#seat-view .range", "d")
  expect edge.size > 200

  // A range of 60° is a circle whose radius is 380 tan 30°.
  for spot in edge.chunks(2) {
    expect (spot[0] - 360.0).hypot(spot[1] - 290.0).is_near(219.4, 0.1)
  }
}

test "the letters read from left to right, upright, at the playhead" {
  tab = climb_from_front_row()
  tab.type("Frame", "239")
  expect tab.texts(css("#fisheye .title text")).join("") == "ABCDE"

  // The middle letter is 10° tall, which is 24 units, and is set at a size of 100.
  middle = numbers_in(tab, "#fisheye .title text:nth-of-type(3)", "transform")
  expect middle.map(it => it.round_to(2)) == [0.24, 0.0, 0.0, 0.24, 240.0, 216.0]
  expect numbers_in(tab, "#fisheye .title text:nth-of-type(1)", "transform")[4].is_near(200.4, 0.2)
}

test "following keeps the title in the middle of the seat's view" {
  tab = climb_from_front_row()
  tab.click("Follow the title")
  tab.type("Frame", each("10", "239"))
  expect numbers_in(tab, "#seat-view .title text:nth-of-type(3)", "transform")[4..]
    == [360.0, 240.0]
}
