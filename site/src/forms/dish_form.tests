import json
import test_tabs { css, open_tab, role }
import ../driving { edit_dish, open_copy, press }
import ../reading { facts, flags, well }
import ../samples { sample_kitchen }

with test_tabs

test "a newly listed allergen is flagged on a counter that wasn't in view" {
  tab = open_tab("/")
  tab.click("1A Jasmine rice")
  tab.click("Edit this dish")
  tab.click("sesame")
  expect tab.is_disabled("Served") and tab.is_disabled("Delete dish")
  tab.click("Save")
  tab.click("Taco night")
  expect flags(tab).has("The spoon from Jasmine rice (1B) carries sesame over Taco beef (1A).")
}

test "a new dish keeps its portion, its share and its own holding time" {
  tab = open_tab("/")
  tab.click("Breakfast")
  tab.click("New dish")
  tab.type("Name", " Fries ")
  tab.type("Portion (fl oz)", "8")
  tab.type("Students who take it (%)", "10")
  tab.type("Shorter holding time (minutes)", "70")
  tab.click("Save")
  tab.click("1A Cover")
  tab.click("Add Fries")
  expect facts(tab)[2..]
    == ["24 portions of 8 fl oz, from 3 pans", "not while it's out", "1 h 10 min"]
  expect flags(tab)
    == ["Fries (1A) would outstay its 1 h 10 min limit. Discard it at 8:10 am and 9:20 am."]
  expect tab.has_text(css("#refills"), "cold food after 3 h and Fries after 1 h 10 min")
}

test "a blank name, a name that's taken and a bad portion aren't saved" {
  tab = open_tab("/")
  tab.click("New dish")
  tab.click("Save")
  expect tab.is_visible("Give the dish a name.")
  tab.type("Name", "\u{200b}")
  tab.click("Save")
  expect tab.is_visible("Give the dish a name.")
  tab.type("Name", "queso")
  tab.click("Save")
  expect tab.is_visible("There's already a dish called Queso.")
  tab.type("Name", "Soup")
  tab.type("Portion (fl oz)", "0")
  tab.click("Save")
  tab.click("Cancel")
  expect tab.is_disabled("Undo")
}

test "a name that only differs in what can't be seen is taken, for a new dish or a renamed one" {
  controls: List<Text> = each(["New dish"], ["Edit a dish", role(:menuitem, "Queso")])
  tab = open_tab("/")
  press(tab, controls)
  tab.type("Name", each("Peanut  tofu", "Peanut\u{a0}tofu", "Peanut \u{200b}tofu"))
  press(tab, ["Save"])
  expect tab.is_visible("There's already a dish called Peanut tofu.") and tab.is_disabled("Undo")
}

test "a name that can be told from the others is accepted" {
  tab = open_tab("/")
  name = each("Peanut tofu 2", "Peanuttofu")
  press(tab, ["New dish"])
  tab.type("Name", name)
  press(tab, ["Save"])
  expect tab.is_visible("Add {name}")
}

test "a save or a copy with two dishes that look alike opens, and one of them can be renamed" {
  var kitchen = sample_kitchen()
  kitchen.dishes.push(Dish { id: 99, name: "Peanut  tofu", heat: :hot })
  tab = open_tab("/")
  if each(true, false) {
    open_copy(tab, json.encode(kitchen))
  } else {
    tab.store(:local, "kitchen", json.encode(kitchen))
    tab.reload()
  }

  expect tab.count(css("#menu .dish", text: "Peanut tofu")) == 2 and tab.count(css(".alert")) == 0
  press(tab, ["1B Peanut tofu", "Edit this dish"])
  tab.type("Name", "Satay")
  press(tab, ["Save"])
  expect tab.is_visible("1B Satay")
}

test "a canceled edit changes nothing, and a saved one renames the pan" {
  tab = open_tab("/")

  // The menu is worked by the mouse here, and by the keyboard in `edit_dish`.
  for target in ["Edit a dish", role(:menuitem, "Mac and cheese")] { tab.click(target) }
  tab.click("milk")
  tab.click("Cancel")
  edit_dish(tab, "Mac and cheese")
  expect tab.is_checked("milk")
  tab.type("Name", "Macaroni")
  tab.click("Save")
  expect well(tab, 2) == "Macaroni | 2A · 1/1 × 4 in"
}

test "a dish that's on no counter can be deleted" {
  tab = open_tab("/")
  edit_dish(tab, "Sausage")
  tab.click("Delete dish")
  expect not tab.is_visible("Add Sausage")
  tab.click("Undo")
  expect tab.is_visible("Add Sausage")
}

test "an allergen that's unticked leaves the flag, and the others stay" {
  tab = open_tab("/")
  edit_dish(tab, "Peanut tofu")
  tab.click("soy")
  tab.click("Save")
  expect flags(tab)[0] == "The spoon from Peanut tofu (1B) carries peanut over Jasmine rice (1A)."
}
