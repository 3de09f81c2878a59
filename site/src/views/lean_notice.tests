import test_tabs { BrowserTab, css, open_tab }
import ../rules/examples { Example }
import ../rules/flight { Flight }
import ../rules/model
import ../rules/samples { along_the_rim, in_starting_theater, round_the_zenith }
import ../rules/show { Limits, Show }
import ./driver { choose_example, exported, open_with }

with test_tabs

fn notices(tab: BrowserTab) -> List<Text> { tab.texts(css("#lean")) }

test "the notice gives the greatest lean and its time, whichever kind of setting is open" {
  tab = open_with(Example.overhead.show())
  for section in ["Motion", "Theater", "Comfort", "Title"] {
    tab.click(section)
    expect notices(tab) == ["The title leans as much as 90° from upright, at 9.33 s."]
  }
}

test "going round the rim gives a notice only if that takes too fast a roll" {
  tab = open_tab("/")
  expect notices(tab) == []
  choose_example(tab, :orbit)
  tab.click("Motion")
  tab.type("Duration", "5")
  expect notices(tab) == []
  tab.click("Title")
  tab.type("Turn limit", "10")
  expect notices(tab).size == 1
  tab.click("Motion")
  tab.type("Duration", "15")
  expect notices(tab) == []
}

// Staying level takes a roll of 300° × sin 75°, which is 290°, and the limit allows 149°.
test "the notice goes when a higher limit lets the title keep up, and Undo brings it back" {
  tab = open_with(in_starting_theater(round_the_zenith(5, 30)))
  given = notices(tab)
  expect given == ["The title leans as much as 141° from upright, at 4.97 s."]
  tab.type("Turn limit", "90")
  expect notices(tab) == []
  tab.click("Undo")
  expect notices(tab) == given
}

test "the notice goes by the chosen meaning of upright, and by the frame rate" {
  flight = Flight { ..along_the_rim, upright: :audience }
  tab = open_with(in_starting_theater(flight))
  leans = flight.poses().map(pose => model.lean(pose, :audience).abs())
  expect leans.max() == leans[47]
  expect notices(tab)
    == ["The title leans as much as {leans[47].to_fixed(0)}° from upright, at 1.96 s."]
  tab.type("Keep it upright", "Level with the dome's rim")
  expect notices(tab) == []
}

test "a lean flags no seat, and doesn't stop an export" {
  tab = open_with(Show { ..Example.overhead.show(), limits: Limits { speed: 60, range: 120 } })
  expect notices(tab).size == 1 and tab.is_visible("All 77 seats are fine")
  expect exported(tab).csv.lines().size == 481
}
