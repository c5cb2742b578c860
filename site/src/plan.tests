import json
import test_tabs { css, open_tab, role }
import ./reading { flags }
import ./rules/dish { Dish }
import ./rules/fixtures { counter_of, rice, satay, well_of }

with test_tabs

test "a saved pan that lacks its dish's allergens gets them, and the page says so" {
  bare = Dish { ..satay, allergens: [] }
  counters = [counter_of([well_of([(rice, :half), (bare, :half)])])]
  drip = "The spoon from Satay (1B) carries peanut and soy over Rice (1A)."
  tab = open_tab("/")
  tab.store(:local, "kitchen", json.encode(SavedKitchen { dishes: [rice, satay], counters }))

  // Without a reload, it arrives as another tab's save.
  if each(true, false) { tab.reload() }
  expect flags(tab) == [drip]
  expect tab.has_text(role(:alert), "The saved menu and pans disagreed about Satay.")
  tab.click("I've checked")
  tab.reload()
  expect flags(tab) == [drip] and tab.count(css(".alert")) == 0
}
