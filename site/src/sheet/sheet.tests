import test_tabs { BrowserTab, css, open_tab }
import ../driving { press, set_dish, set_service, set_students }
import ../reading { facts, flags, rows, rows_of }

with test_tabs

// Every heading, flag and row on the four sample counters' sheets, a line for each.
const expected_sheets: [u8] = embed "sample_sheets.txt"

fn sample_sheets(tab: BrowserTab) -> Text {
  var text = ""
  for name in ["Main line", "Salad bar", "Taco night", "Breakfast"] {
    press(tab, [name])
    for line in tab.texts(css("#sheet :is(h2, h3, p, li, tr)")) { text.add("{line}\n") }
  }

  text
}

test "each sample counter's sheet reads word for word as it does in sample_sheets.txt" {
  expect sample_sheets(open_tab("/")) == expected_sheets.utf8_lossy()
}

// The figures in the next two tests were worked out by a separate script.
test "the refills are listed in order of time, with the pan that has to be discarded" {
  tab = open_tab("/")
  expect rows(tab, "#refills") == [
    "11:49 am | 4A Roast chicken | Empty | 32 portions | 32 portions",
    "11:51 am | 5A Tomatoes | Empty | 25 portions | 25 portions",
    "11:54 am | 4B Meatballs | Empty | 32 portions | 32 portions",
    "11:56 am | 1A Jasmine rice | Empty | 48 portions | 48 portions",
    "11:57 am | 5C Mixed greens | Empty | 44 portions | 44 portions",
    "12:02 pm | 3C Garlic shrimp | Empty | 29 portions | 29 portions",
    "12:03 pm | 2A Mac and cheese | Empty | 67 portions | 67 portions",
    "12:05 pm | 3A Broccoli | Empty | 39 portions | 39 portions",
    "12:09 pm | 1B Peanut tofu | Empty | 38 portions | 38 portions",
    "12:11 pm | 4A Roast chicken | Empty | 32 portions | 32 portions",
    "12:14 pm | 5A Tomatoes | Empty | 25 portions | 25 portions",
    "12:15 pm | 5B Feta | Empty | 51 portions | 51 portions",
    "12:21 pm | 4B Meatballs | Empty | 32 portions | 32 portions",
    "12:23 pm | 1A Jasmine rice | Empty | 48 portions | 48 portions",
    "12:26 pm | 5C Mixed greens | Empty | 44 portions | 44 portions",
    "12:30 pm | 4A Roast chicken | Empty | 32 portions | 32 portions",
    "12:36 pm | 3C Garlic shrimp | Empty | 29 portions | 26 portions",
    "12:38 pm | 2A Mac and cheese | Empty | 67 portions | 55 portions",
    "12:39 pm | 5A Tomatoes | Empty | 25 portions | 25 portions",
    "12:43 pm | 3A Broccoli | Empty | 39 portions | 27 portions",
    "12:54 pm | 4B Meatballs | Empty | 32 portions | 21 portions",
    "12:56 pm | 1B Peanut tofu | Empty | 38 portions | 16 portions",
    "1:00 pm | 3B Carrots | Discard about 16 | 58 portions | 8 portions",
    "1:04 pm | 1A Jasmine rice | Empty | 48 portions | 24 portions",
    "1:07 pm | 4A Roast chicken | Empty | 32 portions | 19 portions",
    "1:14 pm | 5C Mixed greens | Empty | 44 portions | 15 portions",
    "1:32 pm | 5A Tomatoes | Empty | 25 portions | 5 portions",
    "1:40 pm | 5B Feta | Empty | 51 portions | 3 portions",
  ]
}

test "the pull list counts the pans, their refills, the bars and the spoons" {
  tab = open_tab("/")
  expect rows(tab, "#pulls") == [
    "Full pan, 4 in | 1 | 2 | 3",
    "Two-thirds pan, 4 in | 1 | 3 | 4",
    "Half pan, 4 in | 2 | 5 | 7",
    "Half-long pan, 4 in | 2 | 7 | 9",
    "Third pan, 4 in | 2 | 4 | 6",
    "Third pan, 6 in | 1 | 1 | 2",
    "Sixth pan, 4 in | 2 | 6 | 8",
    "Support bar, 12 in | 4 | 0 | 4",
    "Support bar, 20 in | 1 | 0 | 1",
    "Serving spoon | 11 | 0 | 11",
  ]
}

test "the pans to pull can be sorted, and stay so on another counter" {
  tab = open_tab("/")
  press(tab, ["Item"])
  expect rows(tab, "#pulls")[1] == "Half pan, 4 in | 2 | 5 | 7"
  press(tab, ["Taco night"])
  expect rows(tab, "#pulls")[0] == "Full cover | 1 | 0 | 1"
}

test "a pan that empties with nobody left to serve isn't refilled" {
  tab = open_tab("/")
  set_students(tab, 410)
  refills = rows(tab, "#refills")
  expect rows_of(tab, "#refills", "Feta")
    == ["12:16 pm | 5B Feta | Empty | 51 portions | 51 portions"]
  expect refills.size == 27 and rows(tab, "#pulls").has("Sixth pan, 4 in | 2 | 5 | 7")
  press(tab, ["5B Feta"])
  expect facts(tab)[2] == "102 portions of 1 fl oz, from 2 pans"
}

test "with no students, each hot pan is flagged and listed for discarding, and none is refilled" {
  tab = open_tab("/")
  set_students(tab, 0)
  expect flags(tab).count(flag => flag.ends_with("2 h limit. Discard it at 1:00 pm.")) == 8
  refills = rows(tab, "#refills")
  expect refills.size == 8 and refills.all(row => row.ends_with(" | No refill"))
  expect refills[0] == "1:00 pm | 1A Jasmine rice | Discard about 48 |  | No refill"
  expect tab.texts(css("#pulls tbody td:nth-child(3)")) == List.filled(10, "0")
}

test "a refill that serves none still goes out while its place has a student to come" {
  tab = open_tab("/")
  set_students(tab, 9)
  set_service(tab, [("Hot food (minutes)", "60")])
  expect rows_of(tab, "#refills", "Carrots") == [
    "12:00 pm | 3B Carrots | Discard about 58 | 58 portions | 0 portions",
    "1:00 pm | 3B Carrots | Discard about 58 | 58 portions | 1 portion",
  ]
  expect rows_of(tab, "#refills", "Jasmine rice").last()
    == "1:00 pm | 1A Jasmine rice | Discard about 46 |  | No refill"
}

test "no pan gets more than its dish's largest batch" {
  tab = open_tab("/")
  set_dish(tab, "Mac and cheese", [("Largest batch (portions)", "50")])
  expect rows_of(tab, "#refills", "Mac") == [
    "11:54 am | 2A Mac and cheese | Empty | 50 portions | 50 portions",
    "12:19 pm | 2A Mac and cheese | Empty | 50 portions | 50 portions",
    "12:51 pm | 2A Mac and cheese | Empty | 50 portions | 39 portions",
  ]
  expect rows(tab, "#pulls")[0] == "Full pan, 4 in | 1 | 3 | 4"
  press(tab, ["2A Mac and cheese"])
  expect facts(tab)[2..4]
    == ["189 portions of 6 fl oz, from 4 pans", "50 of the 67 portions that it holds"]
  set_dish(tab, "Mac and cheese", [("Largest batch (portions)", "10")])
  expect flags(tab).last() == "Mac and cheese (2A) empties in 4 min at the peak."
  expect tab.is_visible("No other depth suits. Try a larger batch, or a second pan.")
}

test "an empty counter needs only covers" {
  tab = open_tab("/")
  tab.click("Breakfast")
  expect rows(tab, "#pulls") == ["Full cover | 4 | 0 | 4"]
  expect tab.is_visible("No pan needs a refill.") and tab.count(css(".warnings")) == 0
}

test "the sheet has every flag, and each pan's allergens" {
  tab = open_tab("/")
  printed = tab.texts(css(".warnings li"))
  expect printed.size == 6
  for index, flag in flags(tab) { expect printed[index].ends_with(flag) }

  expect tab.texts(css(".piece[data-place='3C'] *"))
    == ["3C Garlic shrimp", "1/3 × 4 in", "milk and crustacean"]
}

test "the diagram has the front pans at the bottom, and the bar on their seam" {
  set_time_limit(2m)
  tab = open_tab("/")
  left = tab.bounding_box(css(".piece[data-place='5A']"))
  right = tab.bounding_box(css(".piece[data-place='5B']"))
  back = tab.bounding_box(css(".piece[data-place='5C']"))
  bar = tab.bounding_box(css(".well:last-child .short-bar"))
  expect left.x < right.x and left.y == right.y and back.y < left.y
  expect (bar.y - left.y).abs() <= 3.0
}

fn expect_refills_in_sight(tab: BrowserTab) {
  tab.resize(390, 800)
  boxes = tab.bounding_boxes(css("#refills :is(th, th *, td)"))
  expect boxes.all(box => box.x >= 0.0 and box.x + box.width <= 390.0)
  expect not tab.overflows_horizontally(css("html, #refills div:has(table), #refills td"))
}

test "on a phone, every column of the refill times shows without scrolling sideways" {
  set_time_limit(2m)
  tab = open_tab("/")
  expect_refills_in_sight(tab)
  expect rows(tab, "#refills")[0]
    == "11:49 am | 4A Roast chicken | Empty | 32 portions | 32 portions"
  expect tab.texts(css("#refills th")) == ["Time", "Pan", "Old pan", "Fill with", "New pan serves"]
  heading = tab.bounding_box(css("#refills thead"))
  expect tab.bounding_boxes(css("#refills th *"))
    .all(box => box.y >= heading.y and box.y + box.height <= heading.y + heading.height)

  set_dish(tab, "Mac and cheese", [("Name", "M".repeat(120)), ("Portion (fl oz)", "1")])
  expect rows(tab, "#refills").any(row => row.contains("MMM | Discard about 2"))
  expect_refills_in_sight(tab)
}
