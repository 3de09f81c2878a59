import test_tabs { css, open_tab }

with test_tabs

test "the page fits a phone, a tablet and a laptop" {
  tab = open_tab("/")
  for width in [360, 768, 1024, 1440] {
    tab.resize(width, 800)
    expect not tab.overflows_horizontally(css("html"))
  }
}

test "clicking and typing at random never breaks the page" {
  set_time_limit(120s)
  open_tab("/").run_random_steps(120)
}
