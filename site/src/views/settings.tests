import test_tabs { css, wait }
import ../rules/flight { Flight }
import ../rules/samples { climb, cued_rise }
import ../rules/show { Limits, Show }
import ../rules/theater { Theater }
import ../rules/title { Title }
import ./driver { open_with, saved_show }

with test_tabs

test "each control changes its own setting" {
  tab = open_with(climb)
  tab.type("Words", "Mars")
  tab.type("Width", "90")
  tab.type("Keep it upright", "Level with the dome's rim")
  tab.type("Turn limit", "10")
  tab.click("Motion")
  tab.type("Duration", "2")
  tab.type("Pacing", "Ease in and out")
  tab.type("Frame rate", "24 frames a second")
  expect tab.texts(css("#distance"))
    == ["The path is 80° long, which is 12.6 m of dome, in 48 frames."]
  tab.click("Theater")
  tab.type("Dome diameter", "30")
  tab.type("Dome tilt", "0")
  tab.type("Seat recline", "50")
  tab.type("Rows", "10")
  tab.type("Seats in a row", "15")
  tab.click("Comfort")
  tab.type("Speed limit", "60")
  tab.type("Viewing range", "120")

  expect saved_show(tab) == Show {
    title: Title { words: "Mars", width: 90 },
    flight: Flight {
      ..climb.flight,
      seconds: 2,
      frame_rate: 24,
      pacing: :eased,
      upright: :rim,
      turn_rate: 10,
    },
    theater: Theater { diameter: 30, tilt: 0, recline: 50, rows: 10, seats_per_row: 15 },
    limits: Limits { speed: 60, range: 120 },
  }
}

test "each slider runs from the least to the most that its setting can be" {
  tab = open_with(climb)
  for (section, slider, least, most) in [
    ("Title", "Width", "10", "90"),
    ("Title", "Turn limit", "10", "90"),
    ("Motion", "Duration", "2", "60"),
    ("Theater", "Dome diameter", "8", "30"),
    ("Theater", "Dome tilt", "0", "30"),
    ("Theater", "Seat recline", "10", "50"),
    ("Theater", "Rows", "3", "10"),
    ("Theater", "Seats in a row", "3", "15"),
    ("Comfort", "Speed limit", "2", "60"),
    ("Comfort", "Viewing range", "20", "120"),
  ] {
    tab.click(section)
    expect tab.attribute(slider, "min") == least and tab.attribute(slider, "max") == most
  }
}

test "the flags follow the limits" {
  tab = open_with(climb)
  tab.click("Comfort")
  tab.type("Speed limit", "15")
  tab.type("Viewing range", "85")
  expect tab.is_visible("2 of 9 seats flagged")
  tab.type("Viewing range", "86")
  expect tab.is_visible("All 9 seats are fine")
  tab.click("Undo")
  expect tab.value("Viewing range") == "85"
}

test "typing a title is one step to undo, and it may be blank" {
  tab = open_with(climb)
  tab.type("Words", "")
  expect tab.count(css("#fisheye .title text")) == 0
  tab.type("Words", "Io")
  expect tab.count(css("#fisheye .title text")) == 2
  tab.click("Undo")
  expect tab.value("Words") == "ABCDE" and tab.is_disabled("Undo")
}

test "the seat and the playhead survive a smaller theater and a shorter show" {
  tab = open_with(Show { ..climb, theater: Theater {} })
  tab.click(css("#seat-6-10"))
  tab.type("Frame", "239")
  tab.click("Theater")
  tab.type("Rows", "4")
  tab.type("Seats in a row", "5")
  tab.click("Motion")
  tab.type("Duration", "2")
  expect tab.is_visible("From seat D5") and tab.value("Frame") == "59"
}

test "a duration that would leave a move less than a second is refused, with the reason" {
  reason = "That would leave a move less than a second. From point 2's cue to the end, the holds and moves need 5.0 s."
  tab = open_with(cued_rise)
  tab.click("Motion")
  for seconds in ["7", "6", "2"] { tab.type("Duration", seconds) }
  expect tab.count(css(".toast")) == 1 and tab.is_visible(reason)
  expect saved_show(tab) == cued_rise and tab.is_disabled("Undo") and tab.value("Duration") == "12"

  wait(1m)
  expect not tab.is_visible(reason)
  tab.type("Duration", "7")
  expect tab.is_visible(reason)
  tab.type("Duration", "8")
  expect saved_show(tab).flight == Flight { ..cued_rise.flight, seconds: 8 }
}

test "each slide of the duration is a step to undo, even one that's pulled too far" {
  tab = open_with(cued_rise)
  tab.click("Motion")
  box = tab.bounding_box("Duration")
  (width, height) = (box.width, box.height)
  for shares in [[0.18, 0.15, 0.12, 0.05, 0.0], [0.12, 0.3, 0.5]] {
    tab.point_at("Duration", shares[0] * width, height / 2.0)
    tab.pointer_down()
    for share in shares[1..] { tab.point_at("Duration", share * width, height / 2.0) }
    tab.pointer_up()
  }

  expect tab.value("Duration") == "31" and tab.count(css(".toast")) == 1
  tab.click("Undo")
  expect 8 <= saved_show(tab).flight.seconds < 12
  tab.click("Undo")
  expect saved_show(tab) == cued_rise
}
