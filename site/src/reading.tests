// Works the page and reads it back, for the page tests to share.
import json
import test_tabs { BrowserTab, css, open_blank_tab, open_tab, role }
import ./rules/counter { Counter }
import ./rules/dish { Dish }
import ./rules/saved { SavedKitchen }

pub fn open_kitchen(dishes: [Dish], counters: [Counter]) -> BrowserTab {
  tab = open_blank_tab()
  tab.store(:local, "kitchen", json.encode(SavedKitchen { dishes, counters }))
  tab.visit("/")
  tab
}

// Presses each control by the keyboard. A mouse would move a test to Chromium, which is too slow
// for one with generated inputs.
pub fn press(tab: BrowserTab, controls: [Text]) {
  for control in controls { tab.press_in(control, "enter") }
}

// Fills in some fields of the form that's open, and saves it.
fn submit(tab: BrowserTab, entries: [(Text, Text)]) {
  for (label, text) in entries { tab.type(label, text) }
  press(tab, ["Save"])
}

pub fn set_service(tab: BrowserTab, entries: [(Text, Text)]) {
  press(tab, ["Service settings"])
  submit(tab, entries)
}

pub fn set_students(tab: BrowserTab, students: Int) {
  set_service(tab, [("Students", "{students}")])
}

pub fn fill_to_need(tab: BrowserTab, spare: Int) {
  set_service(tab, [("Fill pans", "To need"), ("Spare (% of a full pan)", "{spare}")])
}

pub fn set_out_early(tab: BrowserTab, minutes: Int) {
  set_service(tab, [("Set out early (minutes)", "{minutes}")])
}

// The Main line, with its Carrots in a shallow pan, set out 20 minutes early.
pub fn open_early_line() -> BrowserTab {
  tab = open_tab("/")
  press(tab, ["3B Carrots", "2½ in deep"])
  set_out_early(tab, 20)
  tab
}

pub fn set_dish(tab: BrowserTab, name: Str, entries: [(Text, Text)]) {
  press(tab, ["Edit a dish", role(:menuitem, name)])
  submit(tab, entries)
}

// Returns the rows of the table in one section of the sheet.
pub fn rows(tab: BrowserTab, section: Str) -> List<Text> {
  columns = tab.count(css("{section} thead th"))
  tab.texts(css("{section} tbody td")).chunks(columns).map(row => row.join(" | "))
}

// Returns the portions to make, served and left over, for the whole counter.
pub fn totals(tab: BrowserTab) -> Text { tab.texts(css("#dishes .total"))[1..].join(" | ") }

pub fn open_copy(tab: BrowserTab, contents: [u8]) {
  tab.add_file("lunch.json", "application/json", contents)
  tab.type(css("input[type=file]"), "lunch.json")
}

// Returns the labels of the pans and covers in one well, which is numbered from 1.
pub fn well(tab: BrowserTab, number: Int) -> Text {
  tab.texts(css(".slot[aria-label^='{number}'] :is(b, small, .cover-tag)")).join(" | ")
}

pub fn flags(tab: BrowserTab) -> List<Text> { tab.texts(css("#flags .about span")) }

pub fn facts(tab: BrowserTab) -> List<Text> { tab.texts(css("#inspector dd")) }
