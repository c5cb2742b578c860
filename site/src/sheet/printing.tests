// The page as it prints. Chromium applies the print styles here, but doesn't split it into sheets.
import test_tabs { BoundingBox, BrowserTab, css, open_tab }
import ../driving { open_early_line, open_kitchen, press, set_service, set_students }
import ../reading { rows }
import ../rules/counter { Counter }
import ../rules/dish { Allergen, Dish }
import ../rules/fixtures { counter_of, rice, well_of }
import ../rules/service { Service }
import ../rules/sizes { PanSize }
import ../rules/well { Well }

with test_tabs

// A4 is narrower than Letter, and has about this many pixels between its margins.
const paper_width = 700

fn print(tab: BrowserTab) {
  tab.resize(paper_width, 1000)
  tab.set_printing(true)
}

fn is_within(inner: BoundingBox, outer: BoundingBox) -> Bool {
  inner.x >= outer.x - 1.0
    and inner.y >= outer.y - 1.0
    and inner.x + inner.width <= outer.x + outer.width + 1.0
    and inner.y + inner.height <= outer.y + outer.height + 1.0
}

// Each part of the sheet, in order, and the items in it.
const parts: List<(Text, Text)> = [
  ("#diagram", ".well"), (".warnings", "li"), ("#pulls", "tbody tr"), ("#refills", "tbody tr"),
  ("#dishes", "tbody tr"), ("#batches", "tbody tr"),
]

fn items(tab: BrowserTab) -> List<List<Text>> {
  parts.map(((part, item)) => tab.texts(css("{part} {item}")))
}

// Paper can't scroll, so every item has to lie within every box that's around it.
fn expect_nothing_cut_off(tab: BrowserTab) {
  var bottom = 0.0
  for (part, item) in parts {
    frames = tab.bounding_boxes(css("body :has({part}), {part}, {part} :has({item})"))
    for box in tab.bounding_boxes(css("{part} {item}")) {
      expect box.height >= 10.0 and box.x >= 0.0 and box.x + box.width <= F64(paper_width)
      expect frames.all(frame => is_within(box, frame))
    }

    whole = tab.bounding_box(css(part))
    expect part == "#diagram" or whole.y >= bottom
    bottom = whole.y + whole.height
  }

  (wells, pieces) = (tab.bounding_boxes(css(".cells")), tab.bounding_boxes(css(".piece")))
  labels = tab.bounding_boxes(css(".piece > *"))
  expect pieces.all(piece => wells.any(well => is_within(piece, well)))
  expect labels.all(label => pieces.any(piece => is_within(label, piece)))
  expect not tab.overflows_horizontally(css(".piece, .warnings li, #sheet td"))
  expect not tab.overflows_horizontally(css("html"))
}

test "the diagram, the flags, the pans to pull, the refills and the cook's list print, and nothing else does" {
  set_time_limit(2m)
  tab = open_tab("/")
  on_screen = items(tab)
  copy_buttons: List<Text> = ["Save a copy", "Open a copy"]
  expect copy_buttons.all(name => tab.is_visible(name))
  print(tab)
  expect not copy_buttons.any(name => tab.is_visible(name))
  expect items(tab) == on_screen and on_screen.map(texts => texts.size) == [5, 6, 10, 28, 12, 27]
  expect tab.bounding_boxes(css(".short-bar, .long-bar")).size == 5
  expect tab.is_visible("Setup sheet: Main line")
  expect tab.has_text(css("#refills"), "Discard hot food after 2 h and cold food after 3 h")
  expect tab.texts(css("body")) == tab.texts(css("#sheet"))
  expect_nothing_cut_off(tab)
}

test "a line that's set out the day before prints that time, and its marks fit the paper" {
  set_time_limit(2m)
  tab = open_early_line()
  set_service(tab, [("Opens", "00:10"), ("Closes", "03:10")])
  print(tab)
  expect tab.has_text(css("#sheet > header"), "Pans out at 11:50 pm")
  expect items(tab)[5][0].ends_with("48 for 1A at 11:50 pm, day before")
  expect_nothing_cut_off(tab)
}

test "notices and a held pan don't print over the sheet" {
  set_time_limit(2m)
  tab = open_tab("/")
  tab.set_storage_full(true)
  for name in ["1A Jasmine rice", "Two-thirds pan", "Move"] { tab.click(name) }
  expect tab.is_visible("To fit the well, Peanut tofu (1B) is now a 1/3 pan.")
  print(tab)
  expect tab.texts(css("body")) == tab.texts(css("#sheet"))
}

test "a long counter of small pans, with a long name and every allergen, fits the paper" {
  set_time_limit(2m)
  stew = Dish {
    id: 9,
    name: "Stew" + "w".repeat(120),
    heat: :hot,
    allergens: Allergen.all,
    minutes_to_make: 720,
  }

  ninths = well_of(List.filled(8, (rice, PanSize.ninth)) + [(stew, :ninth)])
  counter = Counter { ..counter_of(List.filled(8, ninths)), service: Service { students: 3000 } }
  tab = open_kitchen([rice, stew], [counter])
  print(tab)

  // A pan holds 7 portions. Each slot of rice serves 14, and each of stew 112. The stew's
  // spoon crosses the five other pans in its own column and the next. A batch of stew lasts three
  // refills, which come 11 minutes apart.
  expect items(tab).map(texts => texts.size) == [8, 8 * 5, 3, 64 + 8 * 15, 3, 2 + 6]
  expect_nothing_cut_off(tab)
}

test "if the refills don't all print, the paper says how many there are" {
  set_time_limit(2m)
  popular = Dish { ..rice, popularity: 40 }
  counter = counter_of([well_of(List.filled(9, (popular, PanSize.ninth)))])
  tab = open_kitchen([popular], [Counter { ..counter, service: Service { students: 20_000 } }])
  print(tab)

  // Each slot serves 888 portions, from 127 pans of 7.
  expect tab.has_text(css("#refills"), "1–1,000 of 1,134") and items(tab)[3].size == 1000
}

test "the batches show 1,000 at a time, and a new list starts from its first page" {
  set_time_limit(2m)
  single = Dish { ..rice, popularity: 100, largest_batch: 1 }
  counter = Counter {
    ..counter_of([well_of([(single, :full)])]),
    service: Service { students: 1001 },
  }

  tab = open_kitchen([single], [counter])
  expect tab.count(css("#batches tbody tr")) == 1000
  press(tab, ["Next page"])
  expect rows(tab, "#batches") == ["Not set | 2:00 pm | Rice | 1 | 0.2 | 1 for 1A at 2:00 pm"]
  set_students(tab, 1002)
  print(tab)
  expect tab.has_text(css("#batches"), "1–1,000 of 1,002")
    and tab.count(css("#batches tbody tr")) == 1000
}

test "a short list prints whole after a long one has been shown ten rows at a time" {
  set_time_limit(2m)
  tab = open_tab("/")
  set_students(tab, 20_000)
  tab.type("Rows per page", "10")
  set_students(tab, 420)
  print(tab)
  expect items(tab)[3].size == 28
}

test "whatever was done to the last list's pages, a new list prints as it would after a reload" {
  set_time_limit(3m)
  tab = open_tab("/")
  set_students(tab, 20_000)
  if each(true, false) { press(tab, ["Next page"]) } else { tab.type("Rows per page", "10") }
  if each(true, false) { set_students(tab, 15_000) } else { press(tab, ["Taco night"]) }
  print(tab)
  printed = items(tab)
  tab.set_printing(false)
  counter = tab.texts(css("[role=tab][aria-selected=true]"))
  tab.reload()
  press(tab, counter)
  print(tab)
  expect printed == items(tab)
}

test "the printed refill times are headed with their counter and its hours" {
  set_time_limit(2m)
  tab = open_tab("/")
  set_students(tab, 410)
  print(tab)
  expect tab.texts(css("#refills h3")) == ["Refill times: Main line, 11:00 am to 2:00 pm"]
}

// The sheets go to different people. These are the parts that each begin one.
const sheet_tops: List<Text> = [
  "#sheet > header",
  "#refills > :first-child",
  "#cooking > :first-child",
]

test "each sheet begins with the name and the hours of the counter that it's for" {
  set_time_limit(2m)
  early = Counter {
    ..counter_of([well_of([(rice, :full)])]),
    name: "Early",
    service: Service { opens: 0, closes: 90 },
  }

  late = Counter {
    ..early,
    name: "Late" + "e".repeat(150),
    service: Service { opens: 22 * 60, closes: 60 },
  }

  idle = Counter { name: "Idle", wells: [Well.covered(:cold)] }
  tab = open_kitchen([rice], [early, late, idle])
  for (counter, hours) in [
    (late, "10:00 pm to 1:00 am"),
    (idle, "11:00 am to 2:00 pm"),
    (early, "12:00 am to 1:30 am"),
  ] {
    tab.set_printing(false)
    press(tab, [counter.name])
    print(tab)
    for top in sheet_tops {
      expect tab.has_text(css(top), counter.name) and tab.has_text(css(top), hours)
      expect not tab.overflows_horizontally(css(top))
    }
  }
}
