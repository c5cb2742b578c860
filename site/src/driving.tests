// Opens the page and works its controls, for the page tests to share.
import json
import test_tabs { BrowserTab, css, open_blank_tab, open_tab, role }
import ./rules/counter { Counter }
import ./rules/dish { Dish }
import ./rules/saved { SavedKitchen }

pub fn open_kitchen(dishes: [Dish], counters: [Counter]) -> BrowserTab {
  tab = open_blank_tab()
  tab.store(:local, "kitchen", json.encode(SavedKitchen { dishes, counters }))
  tab.visit("/")
  tab
}

// The Main line, with its Carrots in a shallow pan, set out 20 minutes early.
pub fn open_early_line() -> BrowserTab {
  tab = open_tab("/")
  press(tab, ["3B Carrots", "2½ in deep"])
  set_out_early(tab, 20)
  tab
}

// Presses each control by the keyboard. A mouse would move a test to Chromium, which is too slow
// for one with generated inputs.
pub fn press(tab: BrowserTab, controls: [Text]) {
  for control in controls { tab.press_in(control, "enter") }
}

// Counters may share a name, so this finds one by its position, from 0.
pub fn counter_tab(index: Int) -> Text { css("[role=tab]:nth-child({index + 1})") }

pub fn delete_counter(tab: BrowserTab, counter: Text) {
  press(tab, [counter, "Service settings", "Delete counter"])
}

// Fills in some fields of the form that's open, and saves it.
fn submit(tab: BrowserTab, entries: [(Text, Text)]) {
  for (label, text) in entries { tab.type(label, text) }
  press(tab, ["Save"])
}

pub fn set_service(tab: BrowserTab, entries: [(Text, Text)]) {
  press(tab, ["Service settings"])
  submit(tab, entries)
}

pub fn set_students(tab: BrowserTab, students: Int) {
  set_service(tab, [("Students", "{students}")])
}

pub fn fill_to_need(tab: BrowserTab, spare: Int) {
  set_service(tab, [("Fill pans", "To need"), ("Spare (% of a full pan)", "{spare}")])
}

pub fn set_out_early(tab: BrowserTab, minutes: Int) {
  set_service(tab, [("Set out early (minutes)", "{minutes}")])
}

pub fn edit_dish(tab: BrowserTab, name: Str) { press(tab, ["Edit a dish", role(:menuitem, name)]) }

pub fn set_dish(tab: BrowserTab, name: Str, entries: [(Text, Text)]) {
  edit_dish(tab, name)
  submit(tab, entries)
}

pub fn open_copy(tab: BrowserTab, contents: [u8]) {
  tab.add_file("lunch.json", "application/json", contents)
  tab.type(css("input[type=file]"), "lunch.json")
}
