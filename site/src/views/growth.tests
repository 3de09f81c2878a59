// A title that grows or shrinks, as someone sets it and sees it on the page.
import json
import test_tabs { BrowserTab, css, open_tab }
import vectors { vec2 }
import ../drawing/lens { Lens, resting }
import ../rules/flight { Flight }
import ../rules/model
import ../rules/records
import ../rules/samples { climb, one_width, plain_rise }
import ../rules/show { Show }
import ../rules/sphere { Place }
import ../rules/theater { Seat }
import ../rules/title { Title, Width }
import ./driver { exported, numbers_in, open_file, open_with, saved_show }

with test_tabs

const steady_rise = Show { title: one_width, flight: Flight { places: plain_rise } }

fn growing(width: Width, end_width: Width) -> Show {
  Show { ..steady_rise, title: Title { ..one_width, width, end_width } }
}

test "the end width begins equal to Width, is then its own, and is forgotten by the switch" {
  tab = open_with(steady_rise)
  expect not tab.is_checked("Grow or shrink") and not tab.is_visible("End width")
  tab.click("Grow or shrink")
  expect tab.is_visible("End width") and tab.value("End width") == "48"
  expect tab.attribute("End width", "min") == "10" and tab.attribute("End width", "max") == "90"
  expect exported(tab).csv.lines().count(line => line.ends_with(",48.000")) == 360
  tab.type("Width", "30")
  expect tab.value("End width") == "48"

  tab.click("Grow or shrink")
  expect exported(tab).csv == records.to_csv(steady_rise.flight, one_width)
  tab.click("Undo")
  expect saved_show(tab) == growing(30, 48) and tab.is_checked("Grow or shrink")

  tab.type("End width", "90")
  expect saved_show(tab) == growing(30, 90)
  for _ in 0..2 { tab.click("Grow or shrink") }
  expect tab.value("End width") == "30"
}

test "each flick of the switch is a step to undo, and so is a slide of the end width" {
  tab = open_with(steady_rise)
  for _ in 0..3 { tab.click("Grow or shrink") }
  tab.type("End width", "10")
  for earlier in [growing(48, 48), steady_rise, growing(48, 48), steady_rise] {
    tab.click("Undo")
    expect saved_show(tab) == earlier
  }

  expect tab.is_disabled("Undo") and not tab.is_checked("Grow or shrink")
}

test "both widths outlast a reload, and Save and Open" {
  tab = open_with(steady_rise)
  tab.click("Grow or shrink")
  tab.type("Width", "30")
  tab.reload()
  tab.click("Save")
  other = open_tab("/", browser: "laptop")
  open_file(other, "show.json", tab.downloads()[0].text())
  for it in [tab, other] {
    expect it.is_checked("Grow or shrink")
    expect it.value("Width") == "30" and it.value("End width") == "48"
  }
}

test "a file is opened only if its end width is a whole number from 10 to 90" {
  (end_width, is_opened) =
    each(("9", false), ("10", true), ("90", true), ("91", false), ("47.5", false))
  tab = open_with(climb)
  open_file(
    tab,
    "show.json",
    json.encode(growing(30, 48)).replace(`"end_width":48`, `"end_width":` + end_width),
  )
  expect tab.has_text(css(".toast"), if is_opened { "Opened" } else { "isn't a show" })
  expect (saved_show(tab) != climb) == is_opened
}

test "the figures by the playhead have the width, and the dialog explains it, with the switch on" {
  tab = open_with(growing(20, 60))
  expect tab.texts(css(".readings dt"))[3] == "Width"
  for (frame, width) in [("0", "20.0°"), ("90", "30.0°"), ("180", "40.1°"), ("359", "60.0°")] {
    tab.type("Frame", frame)
    expect tab.texts(css(".readings dd"))[3] == width
  }

  tab.click("Export")
  expect tab.texts(css("dialog dt")).last() == "width"
  for button in ["Close", "Grow or shrink", "Export"] { tab.click(button) }
  expect not tab.texts(css("dialog dt")).has("width")
  expect not tab.texts(css(".readings dt")).has("Width")
}

// The width and height of a picture's outline, for a title that's upright on the center line.
fn outline_size(tab: BrowserTab, picture: Str, through: Lens) -> (F64, F64) {
  edge = numbers_in(tab, "{picture} .title path", "d")
    .chunks(2)
    .map(it => through.point_at(vec2(it[0], it[1])))

  // The top edge has 13 points, and the bottom edge comes back by as many.
  (left, right) = (edge[0] + edge[25], edge[12] + edge[13])
  (model.angle(left, right).round(), model.angle(edge[6], edge[19]).round())
}

test "both pictures draw the title at each frame's size" {
  (title, first, last) = each(
    (Title { words: "IO", width: 20, end_width: 80 }, (20.0, 4.0), (80.0, 16.0)),
    (Title { words: "IO", width: 80, end_width: 20 }, (80.0, 16.0), (20.0, 4.0)),
    (Title { words: "IO", width: 20 }, (20.0, 16.0), (20.0, 16.0)),
  )
  design = Show { title, flight: Flight { places: plain_rise, seconds: 30 } }
  from_seat = resting(design.theater.eye(Seat { row: 1, column: 3 }), design.theater.gaze())
  tab = open_with(design)
  for (frame, size) in [("0", first), ("899", last)] {
    tab.type("Frame", frame)
    expect outline_size(tab, "#fisheye", :fisheye) == size
    expect outline_size(tab, "#seat-view", from_seat) == size
  }
}

// At the zenith, the fisheye has 2.4 units to a degree each way. The last letter's middle is 0.4 of
// the width from the center, and its height is the width over 4.1.
test "the letters grow with the outline" {
  tab = open_with(Show {
    title: Title { words: "ABCDE", width: 10, end_width: 41 },
    flight: Flight { places: [Place(0.0, 90.0), Place(0.0, 90.0)] },
  })

  for (frame, width) in [("0", 10.0), ("359", 41.0)] {
    tab.type("Frame", frame)
    matrix = numbers_in(tab, "#fisheye .title text:nth-of-type(5)", "transform")
    expect matrix[4].is_near(240.0 + 2.4 * 0.4 * width, 0.01)
    expect (matrix[0] * 100.0).is_near(2.4 * width / 4.1, 0.01)
  }
}

test "a title that stays put is too fast if it swells quickly, and can be slowed down" {
  tab = open_with(Show {
    title: Title { words: "IO", width: 10 },
    flight: Flight { places: [Place(0.0, 40.0), Place(0.0, 40.0)], seconds: 2 },
  })

  expect tab.is_visible("0 too fast")
  tab.click("Grow or shrink")
  tab.type("End width", "90")
  expect not tab.is_visible("0 too fast")
  tab.click("Slow it down for every seat")
  expect tab.is_visible("0 too fast") and saved_show(tab).title.end_width == 90
}
