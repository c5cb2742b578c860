import test_tabs { css, open_tab, wait }
import ../driving { delete_counter, press }
import ../reading { counter_names, flags }

with test_tabs

test "a shorter holding time flags a last pan that sits through the lull" {
  tab = open_tab("/")
  tab.click("Service settings")
  tab.type("Hot food (minutes)", "83")
  tab.click("Save")

  // The last shrimp goes out at 12:36, and the last mac and cheese, just in time, at 12:38.
  expect flags(tab)[5..] == [
    "Carrots (3B) would outstay its 1 h 23 min limit. Discard it at 12:23 pm and 1:46 pm.",
    "Garlic shrimp (3C) would outstay its 1 h 23 min limit. Discard it at 1:59 pm.",
  ]
}

test "a plate on the left takes the meatballs over the chicken, and one on the right doesn't" {
  tab = open_tab("/")
  side = each("left", "right")
  tab.click("Service settings")
  tab.type("Students hold the plate", "To the {side} of the pan")
  tab.click("Save")
  drip = "The spoon from Meatballs (4B) carries egg and wheat / gluten over Roast chicken (4A)."
  expect flags(tab).has(drip) == (side == "left")
}

test "a new counter can run past midnight, and be deleted again" {
  tab = open_tab("/")
  tab.click("New counter")
  tab.type("Name", " ")
  tab.click("Save")
  expect tab.is_visible("Give the counter a name.")
  tab.type("Name", "Late night")
  tab.type("Opens", "22:30")
  tab.type("Closes", "01:00")
  tab.type("Students", "90")
  expect tab.is_visible("This closes the next day, after 2 h 30 min.")
  tab.click("Save")
  expect tab.texts(css("#sheet > header *"))
    == ["Setup sheet: Late night", "10:30 pm to 1:00 am · 90 students"]
  tab.click("Service settings")
  tab.click("Delete counter")
  expect counter_names(tab) == ["Main line", "Salad bar", "Taco night", "Breakfast"]
}

test "the last counter can't be deleted" {
  tab = open_tab("/")
  for name in ["Taco night", "Main line", "Breakfast"] { delete_counter(tab, name) }
  press(tab, ["Service settings"])
  expect counter_names(tab) == ["Salad bar"]
  expect tab.texts(css("dialog footer button")) == ["Cancel", "Save"]
}

test "saving the settings keeps a rearrangement that ended while they were open" {
  tab = open_tab("/")
  tab.click("Rearrange")
  tab.click("Service settings")
  expect flags(tab).size == 6
  wait(1s)
  tab.type("Name", "Lunch line")
  tab.click("Save")
  expect flags(tab) == [
    "The spoon from Meatballs (4B) carries egg and wheat / gluten over Roast chicken (4A).",
    "The spoon from Feta (5B) carries milk over Tomatoes (5A).",
    "Carrots (3B) would outstay its 2 h limit. Discard it at 1:00 pm.",
  ]
}

test "the cold holding time and the crowd decide whether the beets outstay" {
  tab = open_tab("/")
  tab.click("Salad bar")

  // A steady crowd takes 36 portions in four hours, from a pan that holds 37. Four flags are drips.
  for (minutes, count) in [("239", 5), ("240", 4)] {
    tab.click("Service settings")
    tab.type("Crowd", "Steady")
    tab.type("Cold food (minutes)", minutes)
    tab.click("Save")
    expect flags(tab).size == count
  }

  expect tab.attribute(css(".crowd"), "aria-label") == "Steady"
}
