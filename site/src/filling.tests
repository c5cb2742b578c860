// What the page shows when pans are filled to need.
import test_tabs { css, open_tab }
import ./driving { fill_to_need, press, set_dish, set_students }
import ./reading { facts, flags, rows, rows_of }

with test_tabs

test "with a spare, the carrots open short of full, and less of them is discarded" {
  tab = open_tab("/")
  as_it_comes = flags(tab)
  fill_to_need(tab, 10)
  expect flags(tab) == as_it_comes
  expect rows_of(tab, "#refills", "Carrots")
    == ["1:00 pm | 3B Carrots | Discard about 6 | 14 portions | 8 portions"]
  press(tab, ["3B Carrots"])
  expect facts(tab)[3] == "48 of the 58 portions that it holds"
  for (minute, left) in [(1, 48), (119, 6), (120, 14), (180, 6)] {
    tab.type("Time of day", "{minute}")
    expect tab.texts(css(".slot[aria-label^='3B'] small")) == ["{left} left"]
  }
}

test "a pan that opens short of full is drawn as a full one is with that much left" {
  tab = open_tab("/")
  floor = css(".pan[data-place='3B'] .floor")
  full = tab.attribute(floor, "d")
  tab.type("Time of day", "119")
  expect tab.texts(css(".slot[aria-label^='3B'] small")) == ["16 left"]
  low = tab.attribute(floor, "d")
  tab.type("Time of day", "0")
  set_dish(tab, "Carrots", [("Largest batch (portions)", "16")])
  expect tab.attribute(floor, "d") == low and low != full
}

test "with no spare, the carrots empty in time" {
  tab = open_tab("/")
  fill_to_need(tab, 0)
  expect flags(tab).size == 5 and tab.count(css(".load.timed_out")) == 0
  expect rows_of(tab, "#refills", "Carrots")
    == ["12:58 pm | 3B Carrots | Empty | 8 portions | 8 portions"]
  press(tab, ["3B Carrots"])
  expect facts(tab)[3] == "42 of the 58 portions that it holds"
}

test "a last pan of one portion isn't flagged for emptying fast" {
  tab = open_tab("/")
  fill_to_need(tab, 0)
  set_students(tab, 450)
  expect rows_of(tab, "#refills", "Mac").last()
    == "1:55 pm | 2A Mac and cheese | Empty | 1 portion | 1 portion"
  expect tab.attribute(css("[data-place='2A'] .load:last-child"), "data-tip")
    == "1:55 pm to 1:59 pm: 1 portion"
  expect flags(tab).size == 5 and not flags(tab).any(flag => flag.contains("Mac"))
}

test "with no students, each pan opens with one portion, and the hot ones are discarded" {
  tab = open_tab("/")
  fill_to_need(tab, 0)
  set_students(tab, 0)
  expect flags(tab).count(flag => flag.ends_with("Discard it at 1:00 pm.")) == 8
  refills = rows(tab, "#refills")
  expect refills.size == 8
  expect refills.all(
    row => row.starts_with("1:00 pm") and row.ends_with("Discard about 1 |  | No refill")
  )
  tab.type("Time of day", "1")
  expect tab.texts(css(".slot small")) == List.filled(11, "1 left")
}

test "a pan that empties fast because it only gets its need isn't told to be larger" {
  tab = open_tab("/")
  fill_to_need(tab, 0)
  set_dish(tab, "Mac and cheese", [("Shorter holding time (minutes)", "5")])
  expect flags(tab).last()?.starts_with("Mac and cheese (2A) empties in") == true
  expect tab.texts(css(".remedy"))
    == ["No other depth suits. It only gets what's taken within its holding time."]
}
