import test_tabs { css, open_tab }
import ./driving
import ./reading { flags, selected, well }

with test_tabs

test "a dish is picked and then placed, and a second one divides the well" {
  tab = open_tab("/")
  tab.click("Breakfast")
  tab.click("Add Sausage")
  expect tab.is_visible("Choose a place in a hot well for Sausage.") and tab.is_focused("1A Cover")
  expect tab.count(css(".dimmed")) == 1
  tab.click("1A Cover")
  tab.click("Add Scrambled eggs")
  tab.click("1A Sausage")
  expect well(tab, 1) == "Scrambled eggs | 1A · 1/2 × 4 in | Sausage | 1B · 1/2 × 4 in"
  expect tab.count(css(".prompt")) == 0 and tab.count(css("#scene .bar")) == 1
}

test "a dish that's put on the front pan shares its place, by two clicks or by a drag" {
  set_time_limit(2m)
  tab = open_tab("/")
  tab.resize(1440, 1000)
  if each(true, false) {
    tab.drag("Add Queso", "1A Jasmine rice")
  } else {
    for name in ["Add Queso", "1A Jasmine rice"] { tab.click(name) }
  }

  expect well(tab, 1)
    == "Queso | 1A · 1/4 × 4 in | Jasmine rice | 1B · 1/4 × 4 in | Peanut tofu | 1C · 1/2 × 4 in"
  expect tab.is_visible("To fit the well, Jasmine rice (1B) is now a 1/4 pan.")
  expect flags(tab).size == 8
  expect flags(tab).filter(flag => flag.contains("(1")) == [
    "The spoon from Queso (1A) carries milk over Jasmine rice (1B).",
    "The spoon from Peanut tofu (1C) carries soy and peanut over Queso (1A).",
    "The spoon from Peanut tofu (1C) carries soy and peanut over Jasmine rice (1B).",
  ]

  tab.click("Undo")
  expect well(tab, 1) == "Jasmine rice | 1A · 1/2 × 4 in | Peanut tofu | 1B · 1/2 × 4 in"
  expect tab.is_disabled("Undo")
}

test "a dish divides the very pan that it's put on, even if the well has a cover" {
  (controls, number, expected): (List<Text>, Int, Text) = each(
    (
      ["Add Queso", "3B Carrots"],
      3,
      "Broccoli | 3A · 1/3 × 4 in | Queso | 3B · 1/6 × 4 in | Carrots | 3C · 1/6 × 6 in | Garlic shrimp | 3D · 1/3 × 4 in",
    ),
    (
      ["Add Queso", "4A Roast chicken"],
      4,
      "Queso | 4A · 1/4 × 4 in | Meatballs | 4B · 1/2L × 4 in | Roast chicken | 4C · 1/4 × 4 in",
    ),
    (
      ["1A Jasmine rice", "Two-thirds pan", "Add Queso", "1B Peanut tofu"],
      1,
      "Jasmine rice | 1A · 2/3 × 4 in | Queso | 1B · 1/6 × 4 in | Peanut tofu | 1C · 1/6 × 4 in",
    ),
    (
      ["1B Peanut tofu", "Remove", "Add Queso", "1A Jasmine rice"],
      1,
      "Queso | 1A · 1/4 × 4 in | Jasmine rice | 1B · 1/4 × 4 in | 1/2 cover",
    ),
    (
      ["1B Peanut tofu", "Remove", "Add Queso", "1B Cover"],
      1,
      "Jasmine rice | 1A · 1/2 × 4 in | Queso | 1B · 1/2 × 4 in",
    ),
  )
  tab = open_tab("/")
  driving.press(tab, controls)
  expect well(tab, number) == expected
}

test "a dish that's put on a small pan has the well fitted again" {
  tab = open_tab("/")
  driving.press(tab, ["Add Olives", "5A Tomatoes"])
  expect well(tab, 5)
    == "Tomatoes | 5A · 1/6 × 4 in | Feta | 5B · 1/6 × 4 in | Olives | 5C | 1/9 cover | 1/9 cover | Mixed greens | 5F · 1/3 × 4 in"
  expect tab.texts(css(".piece[data-place='5C'] span")) == ["1/9 × 4 in"]
  expect selected(tab) == "5C Olives"
  expect tab.is_visible("To fit the well, Mixed greens (5F) is now a 1/3 pan.")
}

test "a pan isn't divided for a dish of the other heat" {
  tab = open_tab("/")
  driving.press(tab, ["Add Olives", "2A Mac and cheese"])
  expect tab.is_visible("Olives is a cold dish, so it needs a cold well.")
  expect well(tab, 2) == "Mac and cheese | 2A · 1/1 × 4 in" and tab.is_disabled("Undo")
}

test "a selected cover takes the next dish, unless one is hot and the other cold" {
  tab = open_tab("/")
  tab.click("Breakfast")
  tab.click("4A Cover")
  tab.click("Add Sausage")
  expect tab.is_visible("Sausage is a hot dish, so it needs a hot well.")
  expect well(tab, 4) == "1/1 cover"
  tab.click("Add Yogurt")
  expect well(tab, 4) == "Yogurt | 4A · 1/1 × 4 in"
}

test "moving the peanut dish to the front clears its flag" {
  tab = open_tab("/")
  tab.click("1B Peanut tofu")
  tab.click("Move")
  tab.click("1A Jasmine rice")
  expect well(tab, 1) == "Peanut tofu | 1A · 1/2 × 4 in | Jasmine rice | 1B · 1/2 × 4 in"
  expect flags(tab).size == 5
}

test "pans keep their depths when they're moved, resized or given another dish" {
  tab = open_tab("/")
  for name in ["3B Carrots", "Move", "3A Broccoli", "Sixth pan"] { tab.click(name) }
  tab.type("Dish", "Queso")
  expect well(tab, 3)
    == "Queso | 3A · 1/6 × 6 in | 1/6 cover | Broccoli | 3C · 1/3 × 4 in | Garlic shrimp | 3D · 1/3 × 4 in"
}

test "pans that have to trade sizes in a swap are reported" {
  tab = open_tab("/")
  tab.click("1B Peanut tofu")
  tab.click("Move")
  tab.click("4B Meatballs")
  expect tab.is_visible(
    "To fit the well, Meatballs (1B) is now a 1/2 pan and Peanut tofu (4B) is now a 1/2L pan."
  )
}

test "Escape, another counter or a change to the pan lets go of it" {
  set_time_limit(2m)
  tab = open_tab("/")
  tab.click("1B Peanut tofu")
  tab.click("Move")
  match each(0, 1, 2) {
    0 => tab.press("escape")
    1 => for name in ["Salad bar", "Main line"] { tab.click(name) }
    else => for name in ["Remove", "Undo"] { tab.click(name) }
  }

  tab.click("1A Jasmine rice")
  expect well(tab, 1) == "Jasmine rice | 1A · 1/2 × 4 in | Peanut tofu | 1B · 1/2 × 4 in"
}

test "a dish that's put back leaves the selection, which Escape then clears" {
  tab = open_tab("/")
  driving.press(tab, ["1B Peanut tofu"])
  for way_back in ["Put it back", "Add Queso"] {
    driving.press(tab, ["Add Queso"])
    expect tab.count(css(".prompt")) == 1
    driving.press(tab, [way_back])
    expect tab.count(css(".prompt")) == 0 and selected(tab) == "1B Peanut tofu"
  }

  tab.press("escape")
  expect tab.count(css(".slot[aria-pressed=true]")) == 0
  expect tab.texts(css("#inspector h2")) == ["Set up the counter"] and tab.is_disabled("Undo")
}

test "pans and dishes can be dragged, and a drop off the counter does nothing" {
  set_time_limit(2m)
  tab = open_tab("/")
  tab.resize(1440, 1000)
  tab.drag("1B Peanut tofu", css("h1"))
  expect tab.is_disabled("Undo") and tab.count(css(".prompt")) == 0
  tab.drag("1B Peanut tofu", "1A Jasmine rice")
  expect well(tab, 1) == "Peanut tofu | 1A · 1/2 × 4 in | Jasmine rice | 1B · 1/2 × 4 in"
  expect tab.attribute("1A Peanut tofu", "aria-pressed") == "true"
  tab.drag("Add Queso", "2A Mac and cheese")
  expect well(tab, 2) == "Queso | 2A · 1/2 × 4 in | Mac and cheese | 2B · 1/2 × 4 in"
  expect tab.count(css(".prompt")) == 0
}
