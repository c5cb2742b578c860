import json
import test_tabs { BrowserTab, open_tab }
import ./reading { open_kitchen, press }
import ./rules/dish { Dish }
import ./rules/fixtures { counter_of, rice, satay, well_of }
import ./rules/saved { SavedKitchen }
import ./samples { sample_kitchen }

with test_tabs

fn saved_copy(tab: BrowserTab) -> Text {
  before = tab.downloads().size
  press(tab, ["Save a copy"])
  expect tab.downloads().size == before + 1
  tab.downloads()[before].text()
}

test "a copy is one file with the whole kitchen, and saving it changes nothing" {
  tab = open_tab("/")
  expect json.decode<SavedKitchen>(saved_copy(tab)) == sample_kitchen()
  expect tab.downloads()[0].name == "kitchen.json" and tab.is_disabled("Undo")
}

test "a copy has the changes that the browser refused to save" {
  tab = open_tab("/")
  tab.set_storage_full(true)
  press(tab, ["Breakfast", "Service settings", "Delete counter"])
  expect tab.stored(:local, "kitchen") is none
  expect json.decode<SavedKitchen>(saved_copy(tab)).counters == sample_kitchen().counters[..3]
}

test "a copy of a kitchen that was mended has the pans as they're shown" {
  counters = [satay, Dish { ..satay, allergens: [] }].map(dish => counter_of([
    well_of([(rice, :half), (dish, :half)]),
  ]))
  tab = open_kitchen([rice, satay], [counters[1]])
  expect json.decode<SavedKitchen>(saved_copy(tab)).counters == [counters[0]]
}
