import test_tabs { css, open_tab }

with test_tabs

test "each counter is drawn with its own pans, covers and bars" {
  tab = open_tab("/")
  parts = [".pan", ".cover", ".bar", ".opening.hot", ".opening.cold"]
  expect parts.map(part => tab.count(css("#scene {part}"))) == [11, 0, 5, 4, 1]
  tab.click("Taco night")
  expect parts.map(part => tab.count(css("#scene {part}"))) == [7, 1, 3, 2, 2]
}
