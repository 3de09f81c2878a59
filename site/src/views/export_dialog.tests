import json
import test_tabs
import ../rules/examples { Example }
import ../rules/samples { climb }
import ./driver { exported, open_with }

with test_tabs

test "the downloads have a record for each frame of the show as it now is" {
  tab = open_with(climb)
  tab.click("Motion")
  tab.type("Duration", "3")
  tab.type("Frame rate", "24 frames a second")
  tab.click("Export")
  expect tab.is_visible("Export 72 frames") and tab.is_visible("This path still flags 9 seats.")
  tab.click("Close")
  files = exported(tab)
  expect files.csv.lines().size == 73
  expect files.csv.lines()[72].starts_with("71,2.958,180.000,80.000,0.000,")
  expect json.decode<List<records.Record>>(files.json).size == 72
}

test "trying a show in another theater, with other limits, never changes its export" {
  tab = open_with(Example.sweep.show())
  before = exported(tab)
  tab.click("Theater")
  tab.type("Dome tilt", "0")
  tab.type("Seat recline", "50")
  tab.type("Dome diameter", "30")
  tab.type("Rows", "3")
  tab.type("Seats in a row", "15")
  tab.click("Comfort")
  tab.type("Speed limit", "5")
  tab.type("Viewing range", "20")
  expect exported(tab) == before
}
