// Holds and cues, as someone sets them and reads them on the page.
import test_tabs { BrowserTab, css }
import ../rules/examples { Example }
import ../rules/flight { Flight }
import ../rules/records
import ../rules/samples { climb, cued_rise, in_starting_theater, plain_rise, the_rise, three_stops }
import ../rules/show
import ../rules/sphere { Place }
import ./driver {
  choose_example, enter, exported, handle, numbers_in, open_with, saved_show, select, start_drag,
}

with test_tabs

fn times(tab: BrowserTab) -> Text { tab.texts(css("#stop-times")).join("") }

test "a hold makes a stop, which shows its times, and which the seats and the export follow" {
  tab = open_with(cued_rise.with_places(plain_rise))
  select(tab, 2)
  expect tab.value("Hold") == "0.0" and tab.value("Cue") == ""
  expect times(tab) == "A hold, in seconds to a tenth, makes this point a stop."
  enter(tab, "Hold", "4")
  expect times(tab) == "Arrives at 4.6 s, frame 138. Leaves at 8.6 s, frame 258."
  expect exported(tab).csv == records.to_csv(Flight { places: the_rise() }, cued_rise.title)

  tab.type("Frame", "200")
  for seat in ["0-0", "3-5", "6-10"] {
    tab.click(css("#seat-{seat}"))
    expect tab.texts(css(".readings dd"))[..4] == ["0.0°", "40.0°", "0.0°", "0.0°/s"]
  }
}

test "a cue fixes the arrival, whatever the duration and the frame rate, and outlasts a reload" {
  tab = open_with(cued_rise.with_places(the_rise()))
  select(tab, 2)
  enter(tab, "Cue", "3")
  expect times(tab) == "Arrives at 3.0 s, frame 90. Leaves at 7.0 s, frame 210."
  tab.click("Motion")
  tab.type("Duration", "20")
  expect times(tab) == "Arrives at 3.0 s, frame 90. Leaves at 7.0 s, frame 210."
  tab.type("Frame rate", "24 frames a second")
  enter(tab, "Cue", "3.1")
  tab.reload()
  select(tab, 2)
  expect tab.value("Hold") == "4.0" and tab.value("Cue") == "3.1"
  expect times(tab) == "Arrives at 3.1 s, frame 74. Leaves at 7.1 s, frame 170."
}

test "a cue is cleared by blanking it, or by a hold of 0, and each is a step to undo" {
  tab = open_with(cued_rise)
  select(tab, 2)
  enter(tab, "Cue", "")
  expect saved_show(tab).flight.places == the_rise()
  tab.click("Undo")
  enter(tab, "Hold", "0")
  expect tab.value("Cue") == "" and saved_show(tab).flight.places == plain_rise
  expect exported(tab).csv == records.to_csv(Flight { places: plain_rise }, cued_rise.title)
  tab.click("Undo")
  expect saved_show(tab) == cued_rise
}

test "a hold or a cue that only just fits is taken" {
  (field, text, places) = each(
    ("Cue", "1", the_rise(cue: 1.0)),
    ("Cue", "7", the_rise(cue: 7.0)),
    ("Hold", "8", the_rise(hold: 8.0, cue: 3.0)),
  )
  tab = open_with(cued_rise)
  select(tab, 2)
  enter(tab, field, text)
  expect saved_show(tab) == cued_rise.with_places(places) and tab.count(css(".toast")) == 0
}

test "a hold or a cue that doesn't fit is refused with the reason, and leaves nothing to undo" {
  (field, text, reason) = each(
    ("Cue", "0.9", "From the start to point 2's cue, the holds and moves need 1.0 s."),
    ("Cue", "7.1", "From point 2's cue to the end, the holds and moves need 5.0 s."),
    ("Hold", "8.1", "From point 2's cue to the end, the holds and moves need 9.1 s."),
    ("Hold", "-1", "has to be from 0 seconds to the length of the show."),
    ("Cue", "1000000", "has to be from 0 seconds to the length of the show."),
    ("Hold", "abc", "A hold has to be in seconds, to a tenth."),
    ("Cue", "3.25", "A cue has to be in seconds, to a tenth, or blank."),
  )
  tab = open_with(cued_rise)
  select(tab, 2)
  enter(tab, field, text)
  tab.focus("Azimuth")
  expect tab.screen().contains(reason)
  expect saved_show(tab) == cued_rise and tab.is_disabled("Undo")
  expect tab.value("Hold") == "4.0" and tab.value("Cue") == "3.0"
}

test "an end of the path can hold, but takes no cue" {
  tab = open_with(in_starting_theater(Flight {
    places: [Place(0.0, 10.0), Place(0.0, 52.0)],
    seconds: 10,
  }))

  enter(tab, "Hold", "2")
  expect tab.is_disabled("Cue")
  expect times(tab) == "Arrives at 0.0 s, frame 0. Leaves at 2.0 s, frame 60."
  select(tab, 2)
  enter(tab, "Hold", "3")
  expect tab.is_disabled("Cue")
  expect times(tab) == "Arrives at 7.0 s, frame 210. Leaves at 10.0 s, frame 299."
}

test "a point takes a cue once it holds, and Tab goes straight from the one to the other" {
  tab = open_with(cued_rise.with_places(plain_rise))
  select(tab, 2)
  expect tab.attribute("Cue", "readonly") is not none
  tab.type("Hold", "4")
  tab.press("tab")
  expect tab.is_focused("Cue")
  enter(tab, "Cue", "3")
  expect saved_show(tab) == cued_rise
}

test "a stop that's left as the first point loses its cue, and Undo brings that back" {
  tab = open_with(in_starting_theater(Flight { places: three_stops, seconds: 20 }))
  first = exported(tab)
  for _ in 0..2 { tab.click("Remove this point") }
  expect tab.value("Elevation") == "40" and tab.value("Cue") == ""
  expect times(tab) == "Arrives at 0.0 s, frame 0. Leaves at 2.0 s, frame 60."
  expect exported(tab).csv != first.csv
  for _ in 0..2 { tab.click("Undo") }
  expect exported(tab) == first
}

fn holds_of(tab: BrowserTab) -> List<Int> {
  saved_show(tab).flight.places.map(it => it.stop?.hold.units else 0)
}

test "a hold stays with its point through a slide and a new point, but not a new path" {
  tab = open_with(Example.sweep.show())
  tab.click("Motion")
  tab.type("Duration", "12")
  select(tab, 2)
  enter(tab, "Hold", "4")
  expect times(tab) == "Arrives at 3.6 s, frame 109. Leaves at 7.6 s, frame 229."
  tab.click("Slide")
  start_drag(tab, "#fisheye", (240.0, 300.0), (260.0, 280.0))
  tab.pointer_up()
  expect holds_of(tab) == [0, 40, 0] and tab.value("Elevation") != "62"
  select(tab, 1)
  tab.click("Add a point")
  expect holds_of(tab) == [0, 0, 40, 0]
  tab.click("Draw")
  start_drag(tab, "#fisheye", (120.0, 240.0), (360.0, 240.0))
  tab.pointer_up()
  expect holds_of(tab) == [0, 0, 0, 0, 0]
}

test "the stops, and no other points, are marked in both pictures" {
  tab = open_with(in_starting_theater(Flight { places: three_stops, seconds: 20 }))
  for picture in ["#fisheye", "#seat-view"] {
    marks = List.filled_by(5, i => tab.count(css("{handle(i + 1, picture: picture)} rect")))
    expect marks == [0, 1, 1, 1, 0]
  }
}

test "an example flies in, holds and flies out, with no seat flagged" {
  tab = open_with(climb)
  choose_example(tab, :stop)
  select(tab, 2)
  expect tab.is_visible("Point 2 of 3") and tab.is_visible("All 77 seats are fine")
  expect times(tab) == "Arrives at 5.0 s, frame 150. Leaves at 9.0 s, frame 270."
}

fn expect_on_top(tab: BrowserTab, letters: Str, hollow: List<Text>) {
  for picture in ["#fisheye", "#seat-view"] {
    expect tab.texts(css("{picture} .title text")).join("") == "ORION"
    expect tab.texts(css("{picture} .handle ~ .title text")).join("") == letters
    expect tab.texts(css("{picture} .hollow")) == hollow
  }
}

test "paused in a hold, and only then, the letters are over the handles and the stop is hollow" {
  tab = open_with(Example.stop.show())
  for frame in ["149", "271"] {
    tab.type("Frame", frame)
    expect_on_top(tab, "", [])
  }

  for frame in ["150", "270", "200"] {
    tab.type("Frame", frame)
    expect_on_top(tab, "ORION", ["2"])
  }

  tab.click("Play")
  expect_on_top(tab, "", [])
}

test "paused in a hold, every point that's in the same place as the stop is hollow" {
  design = Example.stop.show()
  tab = open_with(design.with_places(design.flight.places + [Place(0.0, 32.0)]))
  tab.type("Frame", "200")
  expect_on_top(tab, "ORION", ["2", "4"])
}

test "a stop can be dragged from under the title's letters" {
  picture = each("#fisheye", "#seat-view")
  tab = open_with(Example.stop.show())
  tab.type("Frame", "200")
  at = numbers_in(tab, "{picture} .hollow", "transform")
  start_drag(tab, picture, (at[0], at[1]), (at[0] + 40.0, at[1]))
  tab.pointer_up()
  places = saved_show(tab).flight.places
  expect places.size == 3 and places[1].azimuth > 10.0 and holds_of(tab) == [0, 40, 0]
  expect_on_top(tab, "ORION", ["2"])
}
