import json
import test_tabs { BrowserTab, css, open_tab, role }
import ./driving {
  delete_counter, fill_to_need, open_copy, open_early_line, open_kitchen, press, set_dish,
  set_service,
}
import ./reading { counter_names, rows, totals }
import ./rules/dish { Dish }
import ./rules/fixtures { counter_of, rice, satay, well_of }
import ./rules/saved { SavedKitchen }
import ./samples { sample_kitchen }

with test_tabs

fn saved_copy(tab: BrowserTab) -> Text {
  before = tab.downloads().size
  press(tab, ["Save a copy"])
  expect tab.downloads().size == before + 1
  tab.downloads()[before].text()
}

test "a copy is one file with the whole kitchen, and saving it changes nothing" {
  tab = open_tab("/")
  expect json.decode<SavedKitchen>(saved_copy(tab)) == sample_kitchen()
  expect tab.downloads()[0].name == "kitchen.json" and tab.is_disabled("Undo")
}

test "a copy has the changes that the browser refused to save" {
  tab = open_tab("/")
  tab.set_storage_full(true)
  delete_counter(tab, "Breakfast")
  expect tab.stored(:local, "kitchen") is none
  expect json.decode<SavedKitchen>(saved_copy(tab)).counters == sample_kitchen().counters[..3]
}

test "a copy of a kitchen that was mended has the pans as they're shown" {
  counters = [satay, Dish { ..satay, allergens: [] }].map(dish => counter_of([
    well_of([(rice, :half), (dish, :half)]),
  ]))
  tab = open_kitchen([rice, satay], [counters[1]])
  expect json.decode<SavedKitchen>(saved_copy(tab)).counters == [counters[0]]
}

const opened = "Opened the copy in lunch.json. Undo brings back the kitchen that was here."

test "a copy brings the menu, the holding times and the counters to another browser" {
  set_time_limit(2m)
  first = open_tab("/")
  press(first, ["3A Broccoli", "Edit this dish"])
  first.click("sesame")
  press(first, ["Save", "Service settings"])
  first.type("Cold food (minutes)", "200")
  press(first, ["Save"])
  delete_counter(first, "Breakfast")
  file = saved_copy(first)

  tab = open_tab("/", browser: "office")
  press(tab, ["Taco night"])
  open_copy(tab, file)
  expect tab.is_visible(opened)
  is_undone = each(true, false)
  if not is_undone { tab.reload() }
  expect counter_names(tab) == ["Main line", "Salad bar", "Taco night"]
  expect tab.is_visible("Setup sheet: Main line") and saved_copy(tab) == file
  expect tab.texts(css(".piece[data-place='3A'] i")) == ["sesame"]
  expect tab.has_text(css("#refills"), "cold food after 3 h 20 min")
  if is_undone {
    press(tab, ["Undo"])
    expect counter_names(tab).size == 4 and tab.is_visible("Setup sheet: Taco night")
    expect saved_copy(tab) == json.encode(sample_kitchen()) and tab.is_disabled("Undo")
    press(tab, ["Redo"])
    expect saved_copy(tab) == file and tab.is_visible("Setup sheet: Main line")
  }
}

// The sample kitchen from an early version of the page, with no fields for fills or batches.
const older_copy: [u8] = embed "older_copy.json"

test "an older copy or save opens with the starting values" {
  tab = open_tab("/")
  if each(true, false) {
    open_copy(tab, older_copy)
  } else {
    tab.store(:local, "kitchen", older_copy.utf8_lossy())
    tab.reload()
  }

  expect tab.count(css(".alert")) == 0 and totals(tab) == "1,569 | 1,309 | 260"
  expect tab.texts(css("#batches td:first-child")) == List.filled(27, "Not set")
  kitchen = json.decode<SavedKitchen>(saved_copy(tab))
  expect kitchen.counters.map(it => (it.fill_rule.name, it.spare)) == List.filled(4, ("full", 10))
  expect (kitchen.holding.hot_wait, kitchen.holding.cold_wait) == (30, 240)
  expect kitchen.dishes.all(dish => dish.minutes_to_make is none and dish.largest_batch is none)
  expect kitchen.counters.all(counter => counter.service.set_out_early == 0)
}

test "a copy brings the fills, the waits and the batches to another browser" {
  set_time_limit(2m)
  first = open_tab("/")
  open_copy(first, older_copy)
  fill_to_need(first, 25)
  set_service(first, [("Hot may wait (minutes)", "45")])
  set_dish(first, "Mac and cheese", [("Largest batch (portions)", "50")])

  tab = open_tab("/", browser: "office")
  open_copy(tab, saved_copy(first))
  for list in ["#dishes", "#batches"] { expect rows(tab, list) == rows(first, list) }
  press(tab, ["Service settings"])
  expect tab.value("Fill pans") == "to_need" and tab.value("Spare (% of a full pan)") == "25"
  expect tab.value("Hot may wait (minutes)") == "45"
  press(tab, ["Cancel", "2A Mac and cheese", "Edit this dish"])
  expect tab.value("Largest batch (portions)") == "50"
  press(tab, ["Cancel", "Breakfast"])
  expect tab.is_visible("There's nothing to make.")
}

test "a copy that doesn't say how early its lines are set out opens with 0 on every counter" {
  tab = open_early_line()
  file = json.encode(sample_kitchen()).replace(`,"set_out_early":0`, "")
  expect not file.contains("set_out_early")
  open_copy(tab, file)
  expect tab.is_visible(opened) and json.decode<SavedKitchen>(saved_copy(tab)) == sample_kitchen()
}

test "a copy brings the early line's minutes and its cook's list to another browser" {
  first = open_early_line()
  tab = open_tab("/", browser: "office")
  open_copy(tab, saved_copy(first))
  for list in ["#dishes", "#batches"] { expect rows(tab, list) == rows(first, list) }
  press(tab, ["Service settings"])
  expect tab.value("Set out early (minutes)") == "20"
}

test "a bad file is refused with a notice, and leaves the kitchen, the view and Undo alone" {
  set_time_limit(2m)
  tab = open_tab("/")
  sound = saved_copy(tab)
  var no_peanut = sample_kitchen()
  no_peanut.dishes[2].allergens = [:soy]
  unreadable = "It can't be read as a kitchen, or breaks one of the rules."
  (file, reason): (List<u8>, Text) = each(
    ([], unreadable),
    ([0xff, 0xd8], unreadable),
    (sound.bytes[..sound.size / 2], unreadable),
    (sound.replace(`{"heat":"hot","layout"`, `{"heat":"cold","layout"`).bytes, unreadable),
    (sound.replace(`"set_out_early":0`, `"set_out_early":61`).bytes, unreadable),
    (json.encode(no_peanut).bytes, "Its menu and pans disagree about Peanut tofu."),
  )
  press(tab, ["Salad bar", "2A Feta", "Remove", "2B Olives", "Remove", "Undo"])
  before = saved_copy(tab)
  open_copy(tab, file)
  expect tab.is_visible("lunch.json wasn't opened, and nothing has changed. {reason}")
  expect saved_copy(tab) == before and tab.stored(:local, "kitchen") == before
  expect tab.is_visible("Setup sheet: Salad bar") and not tab.is_disabled("Redo")
  press(tab, ["Undo"])
  expect saved_copy(tab) == sound and tab.is_disabled("Undo")
}

test "a copy takes the place of an unreadable kitchen, even if it's just like the sample" {
  var kitchen = sample_kitchen()
  kitchen.holding.hot = each(120, 90)
  tab = open_tab("/")
  tab.store(:local, "kitchen", "damaged")
  tab.reload()
  press(tab, ["Salad bar"])
  expect tab.has_text(role(:alert), "this is the sample one")
  open_copy(tab, json.encode(kitchen))
  expect tab.is_visible(opened) and tab.is_visible("Setup sheet: Main line")
  expect tab.count(css(".alert")) == 0 and not tab.is_disabled("Undo")
  expect tab.stored(:local, "kitchen") == json.encode(kitchen)
  expect tab.stored(:local, "kitchen.unread") == "damaged"
}

test "a copy opens when the browser refuses to save, and the page warns that it isn't kept" {
  file =
    json.encode(SavedKitchen { dishes: [rice], counters: [counter_of([well_of([(rice, :full)])])] })
  tab = open_tab("/")
  if each(true, false) { tab.store(:local, "kitchen", "damaged") }
  tab.set_storage_full(true)
  open_copy(tab, file)
  expect saved_copy(tab) == file and tab.count(css(".unsaved")) == 1
  expect not tab.has_text(css("body"), "this is the sample one")
  tab.set_storage_full(false)
  open_copy(tab, file)
  expect tab.stored(:local, "kitchen") == file and tab.count(css(".alert")) == 0
}

test "the same file can be opened again, and another tab follows" {
  file =
    json.encode(SavedKitchen { dishes: [rice], counters: [counter_of([well_of([(rice, :full)])])] })
  (tab, other) = (open_tab("/"), open_tab("/"))
  press(other, ["Breakfast"])
  open_copy(tab, file)
  press(other, ["1A Rice", "Remove"])
  expect tab.is_visible("1A Cover")
  open_copy(tab, file)
  expect other.is_visible("1A Rice")
}

test "a copy doesn't erase a save that this tab hasn't heard of" {
  tab = open_tab("/")
  file = saved_copy(tab)
  var newer = sample_kitchen()
  newer.holding.hot = 90
  tab.store(:local, "kitchen", json.encode(newer), is_heard: false)
  open_copy(tab, file)
  expect tab.stored(:local, "kitchen") == json.encode(newer)
  expect tab.count(css(".toast")) == 1 and tab.has_text(css(".toast"), "Another tab has changed")
}
