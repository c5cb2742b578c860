// Which counter a tab and its form are on, while another tab changes the counters.
import json
import test_tabs { BrowserTab, css, open_tab, wait }
import ./reading { press, set_students }
import ./rules/saved { SavedKitchen }
import ./samples { sample_kitchen }

with test_tabs

fn stored(tab: BrowserTab) -> SavedKitchen {
  json.decode<SavedKitchen>(tab.stored(:local, "kitchen") else panic("nothing is saved"))
}

fn counter_tab(index: Int) -> Text { css("[role=tab]:nth-child({index + 1})") }

fn is_on(tab: BrowserTab, index: Int) -> Bool {
  tab.attribute(counter_tab(index), "aria-selected") == "true"
}

fn notices(tab: BrowserTab) -> Text { tab.texts(css(".toast")).join(" ") }

fn delete(tab: BrowserTab, counter: Text) {
  press(tab, [counter, "Service settings", "Delete counter"])
}

test "the settings save to, or delete, their own counter when two have one name" {
  set_time_limit(2m)
  (first, second) = (open_tab("/"), open_tab("/"))
  for _ in 0..2 { press(first, [css(".new-counter"), "Save"]) }
  press(second, [counter_tab(4), "Add Queso", "1A Cover", "Service settings"])
  second.type("Students", "77")
  delete(first, "Main line")
  expect second.value("Students") == "77" and notices(second) == ""
  (button, expected): (Text, List<(Int, Int)>) =
    each(("Save", [(1, 77), (0, 300)]), ("Delete counter", [(0, 300)]))
  press(second, [button])
  expect stored(first).counters[3..].map(it => (it.pans().size, Int(it.service.students)))
    == expected
}

test "a tab with no form open stays on its counter when two have one name" {
  set_time_limit(2m)
  (first, second) = (open_tab("/"), open_tab("/"))
  for students in [100, 200] {
    press(first, [css(".new-counter"), "Save"])
    set_students(first, students)
  }

  press(second, [counter_tab(4)])
  delete(first, "Main line")
  expect second.has_text(css("#sheet > header"), "100 students") and notices(second) == ""
}

// The supervisor is in the other tab, and may not be back for a while.
test "when its counter is deleted, a form closes, and the tab says so until that's been read" {
  (first, second) = (open_tab("/"), open_tab("/"))
  has_form = each(true, false)
  press(first, ["Salad bar"])
  if has_form {
    press(first, ["Service settings"])
    first.type("Students", "77")
  }

  delete(second, "Salad bar")
  wait(10m)
  expect first.count(css("dialog")) == 0 and first.is_visible("Setup sheet: Taco night")
  expect first.is_visible("Salad bar was deleted or replaced, so this tab went to Taco night.")
  expect first.is_visible(
    "Service settings was closed and nothing was saved, since Salad bar was deleted or replaced."
  ) == has_form
  expect stored(first).counters == sample_kitchen().counters.filter(it => it.name != "Salad bar")
}
