import json
import test_tabs { BrowserTab, css, open_tab, role, wait }
import ./reading { flags, well }
import ./rules/dish { Dish }
import ./rules/fixtures { counter_of, rice, satay, well_of }

with test_tabs

test "a saved pan that lacks its dish's allergens gets them, and the page says so" {
  bare = Dish { ..satay, allergens: [] }
  counters = [counter_of([well_of([(rice, :half), (bare, :half)])])]
  drip = "The spoon from Satay (1B) carries peanut and soy over Rice (1A)."
  tab = open_tab("/")
  tab.store(:local, "kitchen", json.encode(SavedKitchen { dishes: [rice, satay], counters }))

  // Without a reload, it arrives as another tab's save.
  if each(true, false) { tab.reload() }
  expect flags(tab) == [drip]
  expect tab.has_text(role(:alert), "The saved menu and pans disagreed about Satay.")
  tab.click("I've checked")
  tab.reload()
  expect flags(tab) == [drip] and tab.count(css(".alert")) == 0
}

const refusal = "Your changes couldn't be saved on this device. Print the sheet before you leave."

test "a save that's refused is reported, and leaves the last one whole" {
  tab = open_tab("/")
  for name in ["2A Mac and cheese", "6 in deep"] { tab.click(name) }
  expect not tab.is_visible(refusal)
  tab.set_storage_full(true)
  for name in ["1B Peanut tofu", "Remove"] { tab.click(name) }
  wait(1m)
  expect tab.is_visible(refusal) and flags(tab).size == 5
  tab.reload()
  expect well(tab, 1) == "Jasmine rice | 1A · 1/2 × 4 in | Peanut tofu | 1B · 1/2 × 4 in"
  expect well(tab, 2) == "Mac and cheese | 2A · 1/1 × 6 in" and flags(tab).size == 6
}

test "the warning stays until a save works, which has the refused changes too" {
  tab = open_tab("/")
  tab.set_storage_full(true)
  for name in ["2A Mac and cheese", "6 in deep"] { tab.click(name) }
  expect tab.is_visible(refusal)
  tab.click("Half pan")
  expect tab.is_visible(refusal)
  tab.set_storage_full(false)
  tab.type("Dish", "Queso")
  expect not tab.is_visible(refusal)
  tab.reload()
  expect well(tab, 2) == "Queso | 2A · 1/2 × 6 in | 1/2 cover"
}

fn list_mustard_in_the_shrimp(tab: BrowserTab) {
  for name in ["3C Garlic shrimp", "Edit this dish", "mustard", "Save"] { tab.click(name) }
}

test "a tab whose save was refused doesn't erase an allergen that another tab then lists" {
  set_time_limit(2m)
  (first, second) = (open_tab("/"), open_tab("/"))
  first.set_storage_full(true)
  for name in ["2A Mac and cheese", "6 in deep"] { first.click(name) }
  first.set_storage_full(false)
  list_mustard_in_the_shrimp(second)
  first.click("Half pan")
  second.reload()
  expect second.has_text(css("#flags"), "mustard") and first.is_visible(refusal)
}

// A tab that's frozen in the background misses saves.
test "no control erases a save that this tab hasn't heard of" {
  set_time_limit(5m)
  clicks: List<Text> = each(
    ["Half pan"],
    ["Remove"],
    ["Add Queso", "1A Jasmine rice"],
    ["Well 1, hot", "Remove this well"],
    ["Edit this dish", "mustard", "Save"],
    ["New counter", "Save"],
    ["Service settings", "Delete counter"],
    ["Rearrange"],
    ["Undo"],
    ["Redo"],
  )
  tab = open_tab("/")
  for name in ["2A Mac and cheese", "6 in deep", "Third pan", "Undo", "2A Mac and cheese"] {
    tab.click(name)
  }

  var newer = sample_kitchen()
  newer.dishes.push(Dish { id: 99, name: "Korma", heat: :hot })
  tab.store(:local, "kitchen", json.encode(newer), is_heard: false)
  for name in clicks { tab.click(name) }
  wait(1s)
  expect tab.stored(:local, "kitchen") == json.encode(newer) and tab.is_visible("Add Korma")
  expect tab.count(css(".toast")) == 1 and tab.has_text(css(".toast"), "Another tab has changed")
}

test "a saved kitchen that can't be read is reported" {
  tab = open_tab("/")
  expect tab.count(css(".alert")) == 0
  tab.store(:local, "kitchen", `{"dishes":[],"counters":[]}`)
  tab.reload()
  expect tab.count(css(".alert")) == 1 and tab.is_visible("Main line")

  // The sample can be changed, and the old text is set aside.
  for name in ["2A Mac and cheese", "Remove"] { tab.click(name) }
  tab.reload()
  expect well(tab, 2) == "1/1 cover"
  expect tab.stored(:local, "kitchen.unread") == `{"dishes":[],"counters":[]}`
}
