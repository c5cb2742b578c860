// The menu on each well's sign.
import test_tabs { css, open_tab }
import ../reading { well }

with test_tabs

test "wells can be switched, added and removed" {
  tab = open_tab("/")
  tab.click("Well 1, hot")
  tab.click("Empty it and make it cold")
  expect well(tab, 1) == "1/1 cover"
  tab.click("Well 1, cold")
  tab.click("Add a well to its right")
  expect well(tab, 3) == "Mac and cheese | 3A · 1/1 × 4 in"
  tab.click("6C Mixed greens")
  tab.click("Well 6, cold")
  tab.click("Remove this well")
  expect tab.texts(css("#diagram h4")) == ["1 · Cold", "2 · Cold", "3 · Hot", "4 · Hot", "5 · Hot"]
}
