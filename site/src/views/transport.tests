import test_tabs { css, open_tab, wait }

with test_tabs

test "playing keeps real time, loops at the end, and stops at a pause" {
  tab = open_tab("/")
  tab.type("Frame", "210")
  tab.click("Play")
  wait(3s)
  tab.click("Pause")
  paused_at = tab.value("Frame").to_int() else -1
  expect 59 <= paused_at <= 61
  wait(1s)
  expect tab.value("Frame") == "{paused_at}"
}

test "scrubbing pauses, and shows that frame" {
  tab = open_tab("/")
  tab.click("Play")
  tab.type("Frame", "239")
  expect tab.is_visible("Play")
  expect tab.texts(css("#clock")) == ["7.97 s · frame 239"]
  expect tab.texts(css(".readings dd"))[..2] == ["56.0°", "36.0°"]
}
