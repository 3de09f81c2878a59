import json
import random
import test_tabs { BrowserTab, TabStorageArea, css, open_tab }
import ../rules/examples { Example }
import ../rules/samples { climb, cued_rise }
import ../rules/show { Show }
import ../rules/sphere { Place }
import ../rules/title { Title }
import ./driver { choose_example, enter, open_file, open_with, saved_show, select }

with test_tabs

test "an example replaces the show, and Undo brings that back" {
  example = each(Example.all)
  tab = open_with(climb)
  choose_example(tab, example)
  expect saved_show(tab) == example.show()
  expect tab.is_visible("All 77 seats are fine") == (example is :rise | :stop)
  tab.click("Undo")
  expect saved_show(tab) == climb
}

test "Undo takes back the last 200 changes and no more, and the keys then redo one" {
  set_time_limit(120s)
  tab = open_tab("/")
  for azimuth in -100..=100 { enter(tab, "Azimuth", "{azimuth}") }
  for _ in 0..200 { tab.click("Undo") }
  expect tab.is_disabled("Undo") and tab.value("Azimuth") == "-100"
  select(tab, 1)
  tab.press("ctrl+shift+z")
  expect tab.value("Azimuth") == "-99"
}

test "a change in another tab shows here, and Undo can't erase it" {
  tab = open_with(climb)
  enter(tab, "Azimuth", "10")
  expect tab.is_enabled("Undo")
  other = open_tab("/")
  enter(other, "Elevation", "45")
  expect tab.value("Elevation") == "45" and tab.is_disabled("Undo")
  expect saved_show(tab).flight.places[0] == Place(10.0, 45.0)
}

test "a saved show opens in another browser" {
  design = each(climb, cued_rise)
  tab = open_with(design)
  tab.click("Save")
  other = open_tab("/", browser: "laptop")
  open_file(other, "show.json", tab.downloads()[0].text())
  expect saved_show(other) == design
}

test "a file that isn't a show, or breaks its limits, is refused" {
  text = each(
    "",
    "[1, 2]",
    `{"title":{"words":""}}`,
    json.encode(climb).replace(`"seconds":8`, `"seconds":0`),
    json.encode(climb).replace(`"elevation":80`, `"elevation":80,"stop":{"hold":1,"cue":7}`),
  )
  tab = open_with(climb)
  open_file(tab, "odd.json", text)
  expect tab.has_text(css(".toast"), "odd.json isn't a show")
  expect saved_show(tab) == climb
}

test "a file of 1,000,000 bytes is opened, and one with a byte more isn't" {
  tab = open_with(climb)
  text = json.encode(Example.sweep.show())
  open_file(tab, "long.json", text.pad_end(1_000_001))
  expect tab.is_visible("long.json isn't a show from this page's Save button.")
  expect saved_show(tab) == climb and tab.is_disabled("Undo")
  open_file(tab, "full.json", text.pad_end(1_000_000))
  expect saved_show(tab) == Example.sweep.show()
}

test "a file whose holds and cues don't fit is refused, with the reason" {
  tab = open_with(climb)
  text = json.encode(cued_rise).replace(`"seconds":12`, `"seconds":7`)
  open_file(tab, "short.json", text)
  expect tab.is_visible(
    "short.json wasn't opened, since its holds and cues leave a move less than a second."
  )
  expect saved_show(tab) == climb and tab.is_disabled("Undo")
}

test "a show that was saved before there were stops opens with none" {
  text = `{"title":{"words":"ANDROMEDA","width":48},"flight":{"places":[{"azimuth":-44,"elevation":16},{"azimuth":-36,"elevation":62},{"azimuth":56,"elevation":36}],"seconds":8,"frame_rate":30,"pacing":"steady","upright":"audience","turn_rate":30},"theater":{"diameter":18,"tilt":20,"recline":20,"rows":7,"seats_per_row":11},"limits":{"speed":15,"range":70}}`
  tab = open_with(cued_rise)
  open_file(tab, "old.json", text)
  expect saved_show(tab) == Example.sweep.show()
  expect not saved_show(tab).flight.places.any(it => it.is_stop())
}

test "a show that was saved before a title could grow opens with the switch off" {
  tab = open_with(Show { ..climb, title: Title { ..climb.title, end_width: 60 } })
  open_file(
    tab,
    "show.json",
    `{"title":{"words":"ORION","width":32},"flight":{"places":[{"azimuth":-20,"elevation":12},{"azimuth":0,"elevation":32,"stop":{"hold":4.0,"cue":5.0}},{"azimuth":12,"elevation":54}],"seconds":13,"frame_rate":30,"pacing":"steady","upright":"audience","turn_rate":30},"theater":{"diameter":18,"tilt":20,"recline":20,"rows":7,"seats_per_row":11},"limits":{"speed":15,"range":70}}`,
  )
  expect saved_show(tab) == Example.stop.show() and not tab.is_checked("Grow or shrink")
}

test "damaged storage gives the first example" {
  tab = open_tab("/")
  tab.store(each(TabStorageArea.local, TabStorageArea.unsent), "show", "\{")
  tab.reload()
  expect tab.value("Words") == Example.sweep.show().title.words
}

// No test can kill the browser, but this is the one area that's put back after a crash.
test "a change is saved where a crash can't take it" {
  tab = open_tab("/")
  tab.type("Words", "Mars")
  expect json.try_decode<Show>(tab.stored(:unsent, "show") else "")?.title.words == "Mars"
}

test "a show from an earlier version of the page is still there, until it's changed" {
  tab = open_tab("/")
  tab.store(:local, "show", json.encode(climb))
  tab.reload()
  expect tab.value("Words") == "ABCDE"
  tab.type("Words", "Mars")
  tab.reload()
  expect tab.value("Words") == "Mars" and saved_show(tab).flight == climb.flight
}

test "a show is still to be had after a look at an example in another tab" {
  tab = open_with(climb)
  other = open_tab("/")
  choose_example(other, :rise)
  other.close()
  expect tab.value("Words") == "First Light" and tab.is_disabled("Undo")
  tab.click("Examples")
  tab.click("Your earlier shows")
  tab.click("ABCDE, 2 points, 8 s")
  expect saved_show(tab) == climb
}

// What someone might do between making a show and wanting it back.
type Visit = rename | pick(Example) | open_file | reload | new_tab

// Opening the page is slow, so the test tries just a few runs of these.
fn generated_visits(seed: u64) -> List<Visit> {
  var chance = random.new(seed)
  List.filled_by(6, _ => {
    example = Example.all[chance.below(Example.all.size)]
    [Visit.rename, Visit.pick(example), Visit.open_file, Visit.reload, Visit.new_tab][chance.below(
      5
    )]
  })
}

// Does that, and returns the tab that they're then in. `name` is new each time.
fn visit(take tab: BrowserTab, step: Visit, name: Str) -> BrowserTab {
  match step {
    :rename => tab.type("Words", name)
    :pick(example) => choose_example(tab, example)
    :open_file => {
      opened = Show { ..climb, title: Title { words: name } }
      open_file(tab, "{name}.json", json.encode(opened))
    }
    :reload => tab.reload()
    :new_tab => {
      tab.close()
      return open_tab("/")
    }
  }

  tab
}

test "every show of someone's own that's been replaced can be had back, newest first" {
  set_time_limit(120s)
  var tab = open_with(climb), replaced = List<Show>()
  for i, step in generated_visits(u64(each(0..12))) {
    shown = saved_show(tab)
    if step is :pick(_) | :open_file and Example.all.all(it => it.show() != shown) {
      replaced.insert(0, shown)
    }

    tab = visit(tab, step, "Take {i}")
  }

  tab.reload()
  tab.click("Examples")
  expect tab.is_visible("Your earlier shows") == not replaced.is_empty()
  if replaced.is_empty() { return }
  tab.click("Your earlier shows")
  expect tab.texts(css(".shelved > span")) == replaced.map(it => it.title.words)
  tab.click(css(".shelved > span", text: replaced[replaced.size - 1].title.words))
  expect saved_show(tab) == replaced[replaced.size - 1]
}
