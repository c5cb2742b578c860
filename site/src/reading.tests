// Reads back what the page shows and saves, for the page tests to share.
import json
import test_tabs { BrowserTab, css, role }
import ./rules/saved { SavedKitchen }

// Returns the rows of the table in one section of the sheet.
pub fn rows(tab: BrowserTab, section: Str) -> List<Text> {
  columns = tab.count(css("{section} thead th"))
  tab.texts(css("{section} tbody td")).chunks(columns).map(row => row.join(" | "))
}

// Returns just the rows that name this dish.
pub fn rows_of(tab: BrowserTab, section: Str, dish: Str) -> List<Text> {
  rows(tab, section).filter(row => row.contains(dish))
}

// Returns the portions to make, served and left over, for the whole counter.
pub fn totals(tab: BrowserTab) -> Text { tab.texts(css("#dishes .total"))[1..].join(" | ") }

// Returns the labels of the pans and covers in one well, which is numbered from 1.
pub fn well(tab: BrowserTab, number: Int) -> Text {
  tab.texts(css(".slot[aria-label^='{number}'] :is(b, small, .cover-tag)")).join(" | ")
}

pub fn flags(tab: BrowserTab) -> List<Text> { tab.texts(css("#flags .about span")) }

pub fn facts(tab: BrowserTab) -> List<Text> { tab.texts(css("#inspector dd")) }

pub fn counter_names(tab: BrowserTab) -> List<Text> { tab.texts(role(:tab)) }

pub fn notices(tab: BrowserTab) -> Text { tab.texts(css(".toast")).join(" ") }

pub fn stored(tab: BrowserTab) -> SavedKitchen {
  json.decode<SavedKitchen>(tab.stored(:local, "kitchen") else panic("nothing is saved"))
}

// Returns the label of the pan or the cover that's selected.
pub fn selected(tab: BrowserTab) -> Text? {
  tab.attribute(css(".slot[aria-pressed=true]"), "aria-label")
}
