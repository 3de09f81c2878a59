import test_tabs { css, wait }
import ../rules/examples { Example }
import ../rules/samples { climb }
import ./driver { enter, open_with, saved_show, select }

with test_tabs

test "a typed angle moves the point, unless it's blank or off the dome" {
  tab = open_with(climb)
  tab.type("Azimuth", "-35.5")
  enter(tab, "Elevation", each("95", "", "high"))
  expect saved_show(tab).flight.places[0] == Place(-35.5, 20.0)
}

// Types an entry at point 2, and returns all that the page says about it.
fn refusal_of(field: Str, text: Str, leaves_by: Str = "enter") -> List<Text> {
  tab = open_with(Example.stop.show())
  select(tab, 2)
  before = tab.value(field)
  tab.type(field, text)
  tab.press(leaves_by)
  tab.focus("Words")
  expect saved_show(tab) == Example.stop.show() and tab.is_disabled("Undo")
  expect tab.value(field) == before
  tab.texts(css(".toast, #notices"))
    .map(it => Text(it.replace("×", "").trim()))
    .filter(it => it != "")
}

const azimuth_takes = "An azimuth has to be from -180 to 180."
const elevation_takes = "An elevation has to be from 0 to 90."
const hold_takes = "A hold has to be in seconds, to a tenth."
const cue_takes = "A cue has to be in seconds, to a tenth, or blank."

test "an entry that's refused is told what would do, and changes nothing" {
  (field, text, takes) = each(
    ("Azimuth", "270", azimuth_takes),
    ("Elevation", "95", elevation_takes),
    ("Elevation", "-5", elevation_takes),
    ("Hold", "3.25", hold_takes),
    ("Hold", "x", hold_takes),
    ("Cue", "5.25", cue_takes),
  )
  expect refusal_of(field, text) == [takes]
}

test "each field says what it takes, whatever is wrong with an entry and however it's ended" {
  set_time_limit(120s)
  (field, takes) = each(
    ("Azimuth", azimuth_takes),
    ("Elevation", elevation_takes),
    ("Hold", hold_takes),
    ("Cue", cue_takes),
  )
  text = each("", "NaN", "2°", "-180.05", "1e999", "1,5")
  if field == "Cue" and text == "" { return }  // That clears the cue.
  expect refusal_of(field, text, leaves_by: each("enter", "tab")) == [takes]
}

test "an entry that could be two numbers is told so, and what the field takes" {
  expect refusal_of("Azimuth", "1,000")
    == ["Azimuth: That could be two numbers. Write 1000 or 1.000. {azimuth_takes}"]
}

test "a field says what it takes at each bad entry, and then takes a good one" {
  tab = open_with(climb)
  for _ in 0..2 {
    enter(tab, "Azimuth", "270")
    expect tab.has_text(css(".toast"), azimuth_takes)
    tab.click(css(".toast button"))
    wait(1s)
    expect tab.count(css(".toast")) == 0
  }

  enter(tab, "Azimuth", "27")
  expect saved_show(tab).flight.places[0] == Place(27.0, 20.0) and tab.count(css(".toast")) == 0
}
