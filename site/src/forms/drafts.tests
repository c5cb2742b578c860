// What's been entered in an open form, while the kitchen changes behind it.
import test_tabs { css, open_tab, wait }
import ../reading { press }

with test_tabs

test "an allergen that's being ticked outlasts the end of a rearrangement" {
  tab = open_tab("/")
  press(tab, ["2A Mac and cheese", "Rearrange", "Edit this dish"])
  tab.click("mustard")
  wait(1s)
  tab.click("Save")
  expect tab.has_text(css(".piece[data-place='2A']"), "mustard")
}

test "a new dish outlasts another tab's change to a pan" {
  (first, second) = (open_tab("/"), open_tab("/"))
  first.click("New dish")
  first.type("Name", "Korma")
  press(second, ["2A Mac and cheese", "6 in deep"])
  expect first.value("Name") == "Korma"
}

test "a counter's settings stay open when another tab deletes the counter before it" {
  (first, second) = (open_tab("/"), open_tab("/"))
  press(first, ["Salad bar", "Service settings"])
  press(second, ["Service settings", "Delete counter"])
  expect first.value("Name") == "Salad bar"
}
