import test_tabs { css, open_tab, role }
import ../rules/samples { climb }
import ../rules/show { Show }
import ../rules/theater { Theater }
import ./driver { numbers_in, open_with }

with test_tabs

test "each row shows its worst speed and angle, and how many of its seats are flagged" {
  tab = open_with(climb)
  expect tab.texts(css(".rows td:nth-child(2)")) == ["14.3°/s", "9.0°/s", "7.1°/s"]
  expect tab.texts(css(".rows td:nth-child(3)")) == ["85.6°", "67.1°", "47.6°"]
  expect tab.texts(css(".rows td:nth-child(4)")) == ["3 of 3", "2 of 3", "0 of 3"]
  expect tab.texts(css(".rows span.too-fast")) == ["14.3°/s"]
  expect tab.texts(css(".rows span.out-of-range")) == ["85.6°", "67.1°"]
}

test "a row's strip covers the frames that trouble any of its seats" {
  tab = open_with(climb)
  expect tab.is_visible(role(:img, "Too fast: 0.0 to 1.3 s. Out of range: 3.1 to 8.0 s."))
  expect tab.is_visible(role(:img, "Too fast: never. Out of range: 6.9 to 8.0 s."))
  expect numbers_in(tab, ".rows rect.too-fast", "width") == [38.0]
  expect numbers_in(tab, `.rows rect.out-of-range[x="206"]`, "width") == [34.0]
}

test "a row's button takes its fastest seat" {
  tab = open_with(climb)
  tab.click("Sit in row B")
  expect tab.is_visible("From seat B2")
}

test "the largest theater has all of its rows listed" {
  tab = open_with(Show { ..climb, theater: Theater { rows: 10 } })
  expect tab.texts(css(".rows td:first-child")).join("") == "ABCDEFGHIJ"
}

test "the opening sweep's fastest part is what row A shows" {
  expect open_tab("/").texts(css(".rows td:nth-child(2)"))[0] == "23.9°/s"
}
