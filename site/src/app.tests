import test_tabs { css, open_tab }
import ./views/driver { exported }

with test_tabs

// This is README.md's worked example.
test "the opening sweep can be slowed down and exported on a first visit" {
  tab = open_tab("/")
  expect tab.texts(css("#verdict")) == ["32 of 77 seats flagged"]
  expect tab.texts(css(".legend li")) == ["32 too fast", "30 out of range", "45 fine"]
  tab.click("Slow it down for every seat")
  expect tab.is_visible("At 13 seconds, the title is too fast for nobody.")
  expect tab.texts(css("#verdict")) == ["30 of 77 seats flagged"]
  expect tab.texts(css(".legend li")) == ["0 too fast", "30 out of range", "47 fine"]

  lines = exported(tab).csv.lines().map(line => Text(line))
  expect lines.size == 391
  expect [lines[0], lines[1], lines[390]] == [
    "frame,seconds,azimuth,elevation,rotation,x,y,z,up_x,up_y,up_z",
    "0,0.000,-44.000,16.000,29.758,-0.667748,0.691474,0.275637,0.008618,-0.363081,0.931718",
    "389,12.967,56.000,36.000,-27.704,0.670705,0.452397,0.587785,-0.163997,-0.682397,0.712348",
  ]
}

test "the page fits a phone, a tablet and a laptop" {
  tab = open_tab("/")
  for width in [360, 768, 1024, 1440] {
    tab.resize(width, 800)
    expect not tab.overflows_horizontally(css("html"))
  }
}

test "clicking and typing at random never breaks the page" {
  set_time_limit(120s)
  open_tab("/").run_random_steps(120)
}
