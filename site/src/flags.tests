import test_tabs { css, open_tab, wait }
import ./driving { open_kitchen, press }
import ./reading { facts, flags, totals, well }
import ./rules/counter { Counter }
import ./rules/dish { Dish, Holding }
import ./rules/fixtures { counter_of, rice, well_of }
import ./rules/review { review }
import ./rules/sizes { Depth, PanSize }
import ./rules/well as wells { Well }

with test_tabs

test "the main line's mistakes are listed, and marked on the pans that they harm" {
  tab = open_tab("/")
  expect flags(tab) == [
    "The spoon from Peanut tofu (1B) carries soy and peanut over Jasmine rice (1A).",
    "The spoon from Garlic shrimp (3C) carries milk and crustacean over Broccoli (3A).",
    "The spoon from Garlic shrimp (3C) carries milk and crustacean over Carrots (3B).",
    "The spoon from Meatballs (4B) carries egg and wheat / gluten over Roast chicken (4A).",
    "The spoon from Feta (5B) carries milk over Tomatoes (5A).",
    "Carrots (3B) would outstay its 2 h limit. Discard it at 1:00 pm.",
  ]
  expect tab.count(css(".slot .allergen")) == 5 and tab.count(css(".slot .outstays")) == 1
  expect tab.count(css("[aria-label='3B Carrots'] .flag-icon")) == 2
  expect tab.count(css("[aria-label='3C Garlic shrimp'] .flag-icon")) == 0
}

test "risky paths are always drawn, and others when they're asked for" {
  tab = open_tab("/")
  expect tab.count(css(".spoon-path")) == 4
  for from in ["1B", "3C", "4B", "5B"] {
    expect tab.count(css(".allergen[data-from='{from}']")) == 1
  }

  tab.click("3A Broccoli")

  // The middle well is straight ahead. The pan's middle is 88 mm back, and the plate is 140 in
  // front.
  expect tab.attribute(css(".harmless .trace"), "d") == "M0.0,-59.7 L0.0,101.2"
  tab.click("All spoon paths")
  expect tab.count(css(".spoon-path")) == 11
}

test "a flag leads to the pan that causes it" {
  tab = open_tab("/")
  tab.click(css("#flags li:first-child .about"))
  expect tab.attribute("1B Peanut tofu", "aria-pressed") == "true"
}

test "the page's own fixes clear the main line, but for the pans that are side by side" {
  tab = open_tab("/")

  // A 4 in pan holds 39 portions, and 42 are taken in the first two hours.
  tab.click("Use a 4 in pan for Carrots (3B)")
  expect flags(tab).size == 5
  tab.click("Rearrange")
  wait(1s)
  expect tab.is_visible("Allergen drips went from 5 to 2, and diet drips from 0 to 0.")
  expect flags(tab).size == 2 and tab.count(css(".all-clear")) == 0
  expect well(tab, 1) == "Peanut tofu | 1A · 1/2 × 4 in | Jasmine rice | 1B · 1/2 × 4 in"
  tab.click("Rearrange")
  wait(1s)
  expect tab.is_visible("No one move helps. Try a cover between the dishes, or another well.")
  press(tab, ["4A Roast chicken", "Remove", "5A Tomatoes", "Remove"])
  expect flags(tab) == [] and tab.count(css(".all-clear")) == 1
  press(tab, ["Undo", "Undo", "Undo"])
  expect flags(tab).size == 5
}

// This is README.md's worked example.
test "a move and a shallower pan clear two flags, and leave less over" {
  tab = open_tab("/")
  expect flags(tab).size == 6 and totals(tab) == "1,569 | 1,309 | 260"
  press(tab, ["1B Peanut tofu", "Move", "1A Jasmine rice", "Use a 4 in pan for Carrots (3B)"])
  expect flags(tab) == [
    "The spoon from Garlic shrimp (3C) carries milk and crustacean over Broccoli (3A).",
    "The spoon from Garlic shrimp (3C) carries milk and crustacean over Carrots (3B).",
    "The spoon from Meatballs (4B) carries egg and wheat / gluten over Roast chicken (4A).",
    "The spoon from Feta (5B) carries milk over Tomatoes (5A).",
  ]
  expect totals(tab) == "1,531 | 1,309 | 222"
}

test "an empty counter isn't called safe" {
  tab = open_tab("/")
  tab.click("Breakfast")
  expect tab.is_visible("There's nothing to check until a dish is on the counter.")
}

test "a pan that empties too fast is flagged, with advice if no depth would do" {
  tab = open_tab("/")
  tab.click("2A Mac and cheese")
  tab.click("Ninth pan")

  // It holds 5 portions, and about 2.1 go each minute at the peak.
  expect flags(tab).last() == "Mac and cheese (2A) empties in 2 min at the peak."
  expect tab.is_visible("No other depth suits. Try a larger size, or a second pan.")
}

test "going to another counter stops a rearrangement, and changes neither" {
  tab = open_tab("/")
  tab.click("Rearrange")
  tab.click("Taco night")
  wait(1s)
  expect tab.is_disabled("Undo")
}

test "the smallest pan isn't told to be smaller" {
  unloved = Dish { ..rice, popularity: 1 }
  tab = open_kitchen([unloved], [counter_of([well_of([(unloved, :full)])])])
  press(tab, ["1A Rice", "Ninth pan"])
  expect tab.texts(css(".remedy"))
    == ["No other depth or smaller size suits. Discard it on time, or serve something else."]
}

test "a smaller size is advised just when one would clear the flag" {
  dish = Dish { ..rice, popularity: each(1, 3, 6), texture: :sauce }
  size = PanSize.all[each(0..PanSize.all.size)]
  tab = open_kitchen([dish], [alone(dish, size, :deep)])
  if not tab.texts(css(".remedy")).any(text => text.starts_with("No other depth")) { return }
  would_clear = PanSize.all[Int(size) + 1..].any(smaller => {
    Depth.all.any(depth => review(alone(dish, smaller, depth), Holding {}).flags.is_empty())
  })

  expect tab.has_text(css(".remedy"), "Try a smaller size") == would_clear
}

fn alone(dish: Dish, size: PanSize, depth: Depth) -> Counter {
  var counter = counter_of([Well.filled_with(:hot, [(dish, :full, depth)])])
  _ = counter.resize(counter.pans()[0], size)
  counter
}

test "on the salad bar, a spoon crosses the pan beside it, and not the one beyond" {
  tab = open_tab("/")
  tab.click("Salad bar")
  expect flags(tab) == [
    "The spoon from Feta (2A) carries milk over Olives (2B).",
    "The spoon from Walnuts (2C) carries tree nut over Olives (2B).",
    "The spoon from Tuna salad (3A) carries egg and fish over Hummus (3B).",
    "The spoon from Hummus (3B) carries sesame over Tuna salad (3A).",
    "Beets (2E) would outstay its 3 h limit. Discard it at 2:00 pm.",
  ]
  for name in ["2A Feta", "2C Walnuts"] {
    tab.click(name)
    expect facts(tab)[1] == "Olives (2B)"
  }
}

test "a full pan's spoon only reaches the next well if the plate is held to that side" {
  tab = open_tab("/")
  tab.click("2A Mac and cheese")
  expect facts(tab)[1] == "no other pan"
  press(tab, ["Service settings"])
  tab.type("Students hold the plate", "To the left of the pan")
  press(tab, ["Save", "2A Mac and cheese"])
  expect facts(tab)[1] == "Jasmine rice (1A) and Peanut tofu (1B)"
}

test "taco night's plate, which is to the right, takes spoons over the next wells" {
  tab = open_tab("/")
  tab.click("Taco night")
  expect flags(tab) == [
    "The spoon from Queso (2B) carries milk over Salsa (3A).",
    "The spoon from Queso (2B) carries milk over Guacamole (3C).",
    "Taco beef (1A) isn't vegan, and its spoon passes over Black beans (2A).",
  ]
}
