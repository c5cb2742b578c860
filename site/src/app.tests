import test_tabs { css, open_tab }

with test_tabs

test "the page fits a phone, where the counter scrolls" {
  set_time_limit(2m)
  tab = open_tab("/")
  tab.resize(360, 740)
  tab.click("3B Carrots")
  expect not tab.overflows_horizontally(css("html"))
  expect tab.overflows_horizontally(css(".scroller"))
}

test "no run of clicks and typing breaks the page" {
  set_time_limit(5m)
  open_tab("/").run_random_steps(150)
}
