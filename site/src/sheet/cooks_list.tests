import test_tabs { BrowserTab, css, open_tab }
import ../driving { fill_to_need, open_kitchen, press, set_dish, set_service }
import ../reading { rows, rows_of, totals }
import ../rules/dish { Dish }
import ../rules/fixtures { counter_of, rice, well_of }

with test_tabs

const largest = "Largest batch (portions)"

fn column_of(lines: [Text], index: Size) -> List<Text> {
  lines.map(line => "{line.split_text(" | ").list()[index]}")
}

test "the main line's dishes are totaled in order of place, and its batches in order of start" {
  tab = open_tab("/")
  expect rows(tab, "#dishes") == [
    "Jasmine rice | 192 | 168 | 24",
    "Peanut tofu | 114 | 92 | 22",
    "Mac and cheese | 201 | 189 | 12",
    "Broccoli | 117 | 105 | 12",
    "Carrots | 116 | 50 | 66",
    "Garlic shrimp | 87 | 84 | 3",
    "Roast chicken | 160 | 147 | 13",
    "Meatballs | 128 | 117 | 11",
    "Tomatoes | 125 | 105 | 20",
    "Feta | 153 | 105 | 48",
    "Mixed greens | 176 | 147 | 29",
    "Total | 1,569 | 1,309 | 260",
  ]
  list = rows(tab, "#batches")
  expect list.size == 27
  expect list[0] == "10:30 am | 11:00 am | Jasmine rice | 48 | 6.0 | 48 for 1A at 11:00 am"
  expect list[8]
    == "10:45 am | 11:00 am | Tomatoes | 125 | 7.9 | 25 for 5A at 11:00 am 25 for 5A at 11:51 am 25 for 5A at 12:14 pm 25 for 5A at 12:39 pm 25 for 5A at 1:32 pm"
  expect list[11]
    == "11:19 am | 11:49 am | Roast chicken | 64 | 10.0 | 32 for 4A at 11:49 am 32 for 4A at 12:11 pm"
}

fn whole_sheet(tab: BrowserTab) -> List<Text> { tab.texts(css("#sheet :is(td, li)")) }

test "filling to need wastes less on that counter alone, and is kept or undone" {
  tab = open_tab("/")
  as_it_comes = whole_sheet(tab)
  set_service(tab, [("Fill pans", "To need")])
  expect totals(tab) == "1,366 | 1,309 | 57"
  expect rows_of(tab, "#batches", "Feta") == [
    "10:45 am | 11:00 am | Feta | 111 | 3.5 | 51 for 5B at 11:00 am 51 for 5B at 12:15 pm 9 for 5B at 1:40 pm",
  ]
  press(tab, ["Salad bar"])
  expect totals(tab) == "806 | 606 | 200"
  if each(true, false) {
    tab.reload()
    expect totals(tab) == "1,366 | 1,309 | 57"
  } else {
    press(tab, ["Undo"])
    expect whole_sheet(tab) == as_it_comes
  }
}

test "with no spare nothing is left over, and with a whole pan spare every pan is full" {
  tab = open_tab("/")
  as_it_comes = whole_sheet(tab)
  fill_to_need(tab, 0)
  expect totals(tab) == "1,309 | 1,309 | 0"
  fill_to_need(tab, 100)
  expect whole_sheet(tab) == as_it_comes
}

test "the chicken's batches go by how long hot food may wait, and by its largest batch" {
  tab = open_tab("/")
  for (wait, portions) in [("22", "32 64 32 32"), ("21", "32 32 64 32"), ("60", "64 96")] {
    set_service(tab, [("Hot may wait (minutes)", wait)])
    expect column_of(rows_of(tab, "#batches", "Roast chicken"), 3).join(" ") == portions
  }

  set_dish(tab, "Roast chicken", [(largest, "95")])
  expect column_of(rows_of(tab, "#batches", "Roast chicken"), 3) == ["64", "64", "32"]
}

test "the tomatoes wait no longer than their own holding time, or than cold food may" {
  tab = open_tab("/")
  if each(true, false) {
    set_dish(tab, "Tomatoes", [("Shorter holding time (minutes)", "60")])
  } else {
    set_service(tab, [("Cold may wait (minutes)", "60")])
  }

  tomatoes = rows_of(tab, "#batches", "Tomatoes")
  expect column_of(tomatoes, 3) == ["50", "50", "25"]
  expect column_of(tomatoes, 1) == ["11:00 am", "12:14 pm", "1:32 pm"]
}

test "a largest batch that's less than a pan makes a batch of each pan" {
  tab = open_tab("/")
  set_dish(tab, "Mac and cheese", [(largest, "50")])
  mac = rows_of(tab, "#batches", "Mac and cheese")
  expect column_of(mac, 1) == ["11:00 am", "11:54 am", "12:19 pm", "12:51 pm"]
  expect mac.all(row => row.contains(" | 50 | 9.4 | 50 for 2A at "))
}

test "a dish in two places has one line, and they share its batches" {
  tab = open_tab("/")
  press(tab, ["1B Peanut tofu"])
  tab.type("Dish", "Jasmine rice")
  expect rows_of(tab, "#dishes", "rice") == ["Jasmine rice | 192 | 168 | 24"]
  expect rows_of(tab, "#batches", "rice") == [
    "10:30 am | 11:00 am | Jasmine rice | 96 | 12.0 | 48 for 1A at 11:00 am 48 for 1B at 11:00 am",
    "11:53 am | 12:23 pm | Jasmine rice | 96 | 12.0 | 48 for 1A at 12:23 pm 48 for 1B at 12:23 pm",
  ]
  set_dish(tab, "Jasmine rice", [(largest, "60")])
  expect column_of(rows_of(tab, "#batches", "rice"), 5) == [
    "48 for 1A at 11:00 am",
    "48 for 1B at 11:00 am",
    "48 for 1A at 12:23 pm",
    "48 for 1B at 12:23 pm",
  ]
}

test "two dishes with one name are made apart" {
  twin = Dish { ..rice, id: 9, allergens: [:soy] }
  tab = open_kitchen([rice, twin], [counter_of([well_of([(twin, :half), (rice, :half)])])])
  expect rows(tab, "#dishes")
    == ["Rice | 96 | 90 | 6", "Rice | 96 | 90 | 6", "Total | 192 | 180 | 12"]
  expect column_of(rows(tab, "#batches"), 3) == ["48", "48", "48", "48"]
}

test "a start before midnight is marked, and a batch with none sorts by when it's ready" {
  tab = open_tab("/")
  set_dish(tab, "Roast chicken", [("Minutes to make", "720")])
  expect rows(tab, "#batches")[..4] == rows_of(tab, "#batches", "Roast chicken")
  expect column_of(rows_of(tab, "#batches", "Roast chicken"), 0)
    == ["11:00 pm, day before", "11:49 pm, day before", "12:30 am", "1:07 am"]
  set_dish(tab, "Roast chicken", [("Minutes to make", "")])
  expect column_of(rows_of(tab, "#batches", "Roast chicken"), 0) == List.filled(4, "Not set")
  list = rows(tab, "#batches")
  expect list[9].starts_with("10:45 am | 11:00 am | Mixed greens")
  expect list[10].starts_with("Not set | 11:00 am | Roast chicken")
}

test "the batches sort by their portions, which sorts neither the refills nor the dishes" {
  tab = open_tab("/")
  press(tab, ["Portions"])
  list = rows(tab, "#batches")
  expect list[0].contains("| Garlic shrimp | 29 |") and list[26].contains("| Mixed greens | 176 |")
  press(tab, ["Portions"])
  expect rows(tab, "#batches")[0] == list[26]
  expect rows(tab, "#refills")[0].starts_with("11:49 am | 4A Roast chicken")
  expect tab.count(css("#dishes th button")) == 0
  expect rows(tab, "#dishes").last() == "Total | 1,569 | 1,309 | 260"
}

test "sorted by Start, a batch that has none goes by when it's ready" {
  tab = open_tab("/")
  set_dish(tab, "Roast chicken", [("Minutes to make", "")])
  as_it_comes = rows(tab, "#batches")
  press(tab, ["Start"])
  expect rows(tab, "#batches") == as_it_comes
  press(tab, ["Start"])
  expect rows(tab, "#batches")[0].starts_with("Not set | 1:07 pm | Roast chicken")
}

test "a counter with no pans has nothing to make" {
  tab = open_tab("/")
  expect not tab.is_visible("There's nothing to make.")
  press(tab, ["Breakfast"])
  expect tab.is_visible("There's nothing to make.") and tab.count(css("#cooking table")) == 0
}
