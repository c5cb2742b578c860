// The menu on each well's sign.
import test_tabs { css, open_tab, role }
import ../driving { press }
import ../reading { flags, rows, totals, well }

with test_tabs

test "wells can be switched, added and removed" {
  tab = open_tab("/")
  tab.click("Well 1, hot")
  tab.click("Empty it and make it cold")
  expect well(tab, 1) == "1/1 cover"
  tab.click("Well 1, cold")
  tab.click("Add a well to its right")
  expect well(tab, 3) == "Mac and cheese | 3A · 1/1 × 4 in"
  tab.click("6C Mixed greens")
  tab.click("Well 6, cold")
  tab.click("Remove this well")
  expect tab.texts(css("#diagram h4")) == ["1 · Cold", "2 · Cold", "3 · Hot", "4 · Hot", "5 · Hot"]
}

test "taking out a well's pans leaves one cover, and the flags and the lists follow" {
  tab = open_tab("/")
  press(tab, ["Well 3, hot", "Take out its pans"])
  expect well(tab, 3) == "1/1 cover" and flags(tab).size == 3
  expect totals(tab) == "1,249 | 1,070 | 179"
  for pull in [
    "Full cover | 1 | 0 | 1",
    "Support bar, 12 in | 2 | 0 | 2",
    "Serving spoon | 8 | 0 | 8",
  ] {
    expect rows(tab, "#pulls").has(pull)
  }

  press(tab, ["Well 3, hot"])
  expect tab.is_disabled("Take out its pans")
  expect tab.texts(role(:menuitem))[..2] == ["Take out its pans", "Make it cold"]
}
