import test_tabs { css, role }
import ../rules/flight { Flight, Places }
import ../rules/pacing { Pacing }
import ../rules/samples {
  climb, cued_rise, hairpin, in_starting_theater, stop_at, the_rise, voyage,
}
import ../rules/show { Limits, Show }
import ../rules/sphere { Place }
import ../rules/theater { Theater }
import ../rules/title { Title, Width }
import ./driver { open_with, saved_show, select }

with test_tabs

test "the plan flags each seat for its own reason" {
  tab = open_with(climb)
  expect tab.texts(css("#verdict")) == ["5 of 9 seats flagged"]
  expect tab.texts(css(".legend li")) == ["3 too fast", "5 out of range", "4 fine"]
  for label in ["A2: too fast and out of range", "B1: out of range", "B2: fine", "C3: fine"] {
    expect tab.is_visible(label)
  }

  expect tab.count(css(".seat.fast")) == 3 and tab.count(css(".seat.far")) == 5
}

test "a seat that's only too fast is flagged" {
  tab = open_with(Show { ..climb, limits: Limits { speed: 14, range: 86 } })
  expect tab.texts(css("#verdict")) == ["2 of 9 seats flagged"]
  expect tab.is_visible("A1: too fast") and tab.is_visible("A2: fine")
}

test "a dot marks the seats that the current frame troubles" {
  tab = open_with(climb)
  for (frame, troubled) in [(0, 3), (37, 1), (60, 0), (120, 2), (239, 5)] {
    tab.type("Frame", "{frame}")
    expect tab.count(css(".seat circle")) == troubled
  }
}

test "choosing a seat gives its own readings, by a click or by the arrows" {
  tab = open_with(climb)
  tab.type("Frame", "120")
  tab.click("A1: too fast and out of range")
  expect tab.is_visible("From seat A1")
  expect tab.texts(css(".readings dd")) == ["0.0°", "60.2°", "0.0°", "8.9°/s", "64.2°"]
  expect tab.texts(css(".readings .out-of-range")) == ["64.2°"]
  for arrow in ["left", "down", "down", "down", "right"] { tab.press(arrow) }
  expect tab.is_focused(role(:radio, "C2: fine"))
  expect tab.texts(css(".readings dd"))[3..] == ["6.2°/s", "13.8°"]
}

test "slowing down clears every flag for speed" {
  tab = open_with(climb)
  tab.click("Slow it down for every seat")
  expect saved_show(tab).flight.seconds == 10
  expect tab.is_visible("0 too fast") and tab.is_disabled("Slow it down for every seat")
}

test "slowing down finds a duration between two that are too fast" {
  tab = open_with(hairpin)
  tab.click("Slow it down for every seat")
  expect tab.has_text(css(".toast"), "At 8 seconds, the title is too fast for nobody.")
  expect saved_show(tab).flight.seconds == 8 and tab.is_visible("0 too fast")
}

test "when slowing down can't help, the page says so and changes nothing" {
  hopeless =
    Show { ..climb, limits: Limits { speed: 2 } }.with_places([Place(0.0, 0.0), Place(180.0, 0.0)])
  tab = open_with(hopeless)
  tab.click("Slow it down for every seat")
  expect tab.is_visible("Even 60 seconds is too fast. Try a shorter path, or a lower turn limit.")
  expect saved_show(tab) == hopeless
}

test "slowing down keeps a hold, and gives the time to the moves" {
  design = Show { ..cued_rise, limits: Limits { speed: 9 } }.with_places(the_rise())
  tab = open_with(design)
  tab.click("Slow it down for every seat")
  expect saved_show(tab) == Show { ..design, flight: Flight { ..design.flight, seconds: 15 } }
  select(tab, 2)
  expect tab.is_visible("Arrives at 6.4 s, frame 192. Leaves at 10.4 s, frame 312.")
}

test "when slowing down can't help a show that has a cue, the page says that moving a cue may" {
  fast_after_cue: Places = [
    Place(0.0, 10.0),
    stop_at(20.0, 1.0, cue: 5.0),
    stop_at(80.0, 1.0, cue: 8.0),
    Place(0.0, 85.0),
  ]
  design =
    each(Show { ..cued_rise, limits: Limits { speed: 9 } }, cued_rise.with_places(fast_after_cue))
  tab = open_with(design)
  tab.click("Slow it down for every seat")
  expect tab.has_text(css(".toast"), "Moving a cue may help.")
  expect saved_show(tab) == design and tab.is_disabled("Undo")
}

// The title stays where it is, so only its growing can be too fast.
fn growing(width: Width, end_width: Width) -> Show {
  Show {
    title: Title { words: "ANDROMEDA", width, end_width },
    flight: Flight { places: [Place(0.0, 10.0), Place(0.0, 10.0)], seconds: 8 },
    theater: Theater { diameter: 30 },
    limits: Limits { speed: 2 },
  }
}

test "when growing alone is too fast, the page suggests a smaller change of width" {
  tab = open_with(growing(10, 90))
  tab.click("Slow it down for every seat")
  expect tab.has_text(css(".toast"), "a smaller change of width")
  expect saved_show(tab) == growing(10, 90) and tab.is_disabled("Undo")
  tab.type("End width", "60")
  tab.click("Slow it down for every seat")
  expect saved_show(tab).flight.seconds == 26
}

test "a smaller change of width is suggested just when the widths differ, beside any other advice" {
  end_width = each<Width?>(none, 20, 48, 70)
  has_cue = each(false, true)
  places: Places = [
    Place(0.0, 0.0),
    stop_at(60.0, 1.0, cue: if has_cue { 3.0 } else { none }),
    Place(180.0, 0.0),
  ]
  design = Show {
    ..cued_rise,
    title: Title { ..cued_rise.title, end_width },
    limits: Limits { speed: 2 },
  }

  tab = open_with(design.with_places(places))
  tab.click("Slow it down for every seat")
  advice = tab.texts(css(".toast")).join("")
  expect advice.contains("a shorter path") and advice.contains("a lower turn limit")
  expect advice.contains("Moving a cue may help.") == has_cue
  expect advice.contains("a smaller change of width") == (end_width is some(20 | 70))
}

test "when slowing down can't help, all of the advice is given in one message" {
  tab = open_with(Show {
    title: Title { words: "ANDROMEDA", width: 48, end_width: 70 },
    flight: Flight {
      places: [Place(0.0, 0.0), stop_at(60.0, 1.0, cue: 3.0), Place(180.0, 0.0)],
      seconds: 8,
    },
    limits: Limits { speed: 2 },
  })

  tab.click("Slow it down for every seat")
  expect tab.is_visible(
    "Even 60 seconds is too fast. Moving a cue may help. Or try a smaller change of width, a shorter path, or a lower turn limit."
  )
}

test "a seat is flagged for the part of a wide title that passes nearest to it" {
  (azimuth, seat) = each((-20.0, "A1"), (20.0, "A11"))
  tab = open_with(voyage(azimuth))
  expect tab.texts(css("#verdict")) == ["1 of 77 seats flagged"]
  expect tab.is_visible("{seat}: too fast")
  expect tab.texts(css(".rows td:nth-child(2)"))[0] == "16.8°/s"  // 16.705, rounded up.

  tab.click("Slow it down for every seat")
  expect saved_show(tab).flight.seconds == 6
  expect tab.texts(css("#verdict")) == ["All 77 seats are fine"]
  expect tab.texts(css(".rows td:nth-child(2)"))[0] == "14.0°/s"  // 13.92, rounded up.
}

test "a title of the starting width is flagged for its fastest part" {
  flight = Flight { places: [Place(-35.0, 8.0), Place(-35.0, 40.0)], seconds: 5 }
  tab = open_with(Show { ..in_starting_theater(flight), limits: Limits { speed: 14, range: 120 } })
  expect tab.texts(css("#verdict")) == ["1 of 77 seats flagged"]
  expect tab.is_visible("A1: too fast")
  expect tab.texts(css(".rows td:nth-child(2)"))[0] == "14.8°/s"
}

// From G1, the lower edge reaches 111.8°, though its ends and its middle are all within 106.4°.
test "a seat is flagged when only part of the title's edge is out of its range" {
  behind = Flight { places: [Place(180.0, 10.0), Place(180.0, 10.0)], seconds: 2, upright: :rim }
  tab = open_with(Show {
    title: Title { words: "IO", width: 90 },
    flight: behind,
    limits: Limits { range: 110 },
  })

  expect tab.is_visible("G1: out of range")
}

test "rising to the zenith, or dropping from it, is too fast for nobody" {
  (from, to, pacing, rotation) = each(
    (Place(40.0, 20.0), Place(40.0, 90.0), Pacing.steady, "-40.0°"),
    (Place(40.0, 20.0), Place(-135.0, 90.0), Pacing.steady, "-40.0°"),
    (Place(0.0, 90.0), Place(90.0, 30.0), Pacing.steady, "-90.0°"),
    (Place(0.0, 90.0), Place(90.0, 30.0), Pacing.eased, "-90.0°"),
  )
  tab = open_with(in_starting_theater(Flight { places: [from, to], pacing, upright: :rim }))
  expect tab.texts(css(".legend li"))[0] == "0 too fast"
  for frame in ["0", "359"] {
    tab.type("Frame", frame)
    expect tab.texts(css(".readings dd"))[2] == rotation
  }
}
