// What the page shows when a line is set before it opens.
import test_tabs { BrowserTab, css, open_tab }
import ./driving { fill_to_need, open_early_line, press, set_dish, set_out_early, set_service }
import ./reading { facts, flags, rows, rows_of, totals }

with test_tabs

const setting = "Set out early (minutes)"

fn heading(tab: BrowserTab) -> Text { tab.texts(css("#sheet > header p")).join("") }

test "every sample counter, and a new one, is set out 0 minutes early" {
  tab = open_tab("/")
  for name in ["Main line", "Salad bar", "Taco night", "Breakfast"] {
    press(tab, [name, "Service settings"])
    expect tab.value(setting) == "0" and not heading(tab).contains("Pans out")
    press(tab, ["Cancel"])
  }

  press(tab, ["New counter"])
  expect tab.value(setting) == "0"
}

test "the early line's opening batches are ready when its pans go out" {
  tab = open_early_line()
  expect heading(tab) == "11:00 am to 2:00 pm · 420 students · Pans out at 10:40 am"
  expect tab.texts(css("#refills h3, #cooking h3")) == [
    "Refill times: Main line, 11:00 am to 2:00 pm",
    "Cook's list: Main line, 11:00 am to 2:00 pm",
  ]
  expect flags(tab).size == 5 and totals(tab) == "1,525 | 1,309 | 216"
  (refills, batches) = (rows(tab, "#refills"), rows(tab, "#batches"))
  expect refills.size == 29 and refills[0].starts_with("11:49 am") and batches.size == 28
  expect batches[0] == "10:10 am | 10:40 am | Jasmine rice | 48 | 6.0 | 48 for 1A at 10:40 am"
  expect batches[9]
    == "10:25 am | 10:40 am | Feta | 153 | 4.8 | 51 for 5B at 10:40 am 51 for 5B at 12:15 pm 51 for 5B at 1:40 pm"
  expect batches[11].starts_with("11:19 am | 11:49 am | Roast chicken")
}

test "the early line is filled to need, and a batch with no start sorts by its early time" {
  tab = open_early_line()
  fill_to_need(tab, 10)
  expect totals(tab) == "1,357 | 1,309 | 48"
  expect rows_of(tab, "#batches", "Feta") == [
    "10:25 am | 10:40 am | Feta | 111 | 3.5 | 51 for 5B at 10:40 am 51 for 5B at 12:15 pm 9 for 5B at 1:40 pm",
  ]
  set_dish(tab, "Jasmine rice", [("Minutes to make", "")])
  batches = rows(tab, "#batches")
  expect batches[9].starts_with("10:25 am | 10:40 am | Mixed greens")
  expect batches[10].starts_with("Not set | 10:40 am | Jasmine rice")
}

test "the cook's list marks each time that's before the opening's day" {
  tab = open_early_line()
  set_service(tab, [("Opens", "00:10"), ("Closes", "03:10")])
  expect heading(tab) == "12:10 am to 3:10 am · 420 students · Pans out at 11:50 pm"
  batches = rows(tab, "#batches")
  expect batches[0]
    == "11:20 pm, day before | 11:50 pm, day before | Jasmine rice | 48 | 6.0 | 48 for 1A at 11:50 pm, day before"
  expect batches[9].ends_with("at 11:50 pm, day before 51 for 5B at 1:25 am 51 for 5B at 2:50 am")
  expect batches[11].starts_with("12:29 am | 12:59 am") and not batches[11].contains("day before")
  set_out_early(tab, 10)
  expect rows(tab, "#batches")[0]
    == "11:30 pm, day before | 12:00 am | Jasmine rice | 48 | 6.0 | 48 for 1A at 12:00 am"
}

test "setting one counter out early moves neither its service nor another counter's batches" {
  tab = open_tab("/")
  press(tab, ["Taco night"])
  set_service(tab, [("Hot may wait (minutes)", "0"), (setting, "15")])
  expect flags(tab).size == 3 and rows(tab, "#refills").size == 21
  expect totals(tab) == "1,421 | 1,242 | 179"
  expect rows_of(tab, "#batches", "Guacamole")[0].starts_with("4:30 pm | 4:45 pm")
  expect rows_of(tab, "#refills", "Guacamole")[0].starts_with("5:28 pm")
  press(tab, ["3C Guacamole"])
  expect facts(tab).has("in 28 min at the fastest")
  press(tab, ["Play the service"])
  expect tab.texts(css("#stage output")) == ["5:00 pm"]
  press(tab, ["Main line"])
  expect rows(tab, "#batches")[0].starts_with("10:30 am | 11:00 am")
}

test "an empty counter takes up to 60 whole minutes, and still has nothing to make" {
  tab = open_tab("/")
  press(tab, ["Breakfast"])
  for entry in ["61", "-1", "2.5", ""] {
    set_service(tab, [(setting, entry)])
    expect tab.stored(:local, "kitchen") is none and tab.count(css("dialog")) == 1
    press(tab, ["Cancel"])
  }

  set_out_early(tab, 60)
  expect heading(tab) == "7:00 am to 10:00 am · 240 students · Pans out at 6:00 am"
  expect tab.is_visible("There's nothing to make.")
}

test "the minutes that a line is set out early are kept by a reload, or undone" {
  tab = open_early_line()
  is_kept = each(true, false)
  if is_kept { tab.reload() } else { press(tab, ["Undo"]) }
  expect rows(tab, "#batches")[0]
    .starts_with(if is_kept { "10:10 am | 10:40 am" } else { "10:30 am | 11:00 am" })
  press(tab, ["Service settings"])
  expect tab.value(setting) == if is_kept { "20" } else { "0" }
}

// The pan holds 58. By 12:40 pm, 36 portions have been taken, and by 1:00 pm, 42.
test "the carrots' holding time runs from when they're set out" {
  tab = open_tab("/")
  set_out_early(tab, 20)
  expect flags(tab)[5..] == ["Carrots (3B) would outstay its 2 h limit. Discard it at 12:40 pm."]
  expect rows_of(tab, "#refills", "Carrots")
    == ["12:40 pm | 3B Carrots | Discard about 22 | 58 portions | 14 portions"]
  expect tab.is_visible("Use a 2½ in pan for Carrots (3B)")
  fill_to_need(tab, 0)
  expect rows_of(tab, "#batches", "Carrots")[0].ends_with("36 for 3B at 10:40 am")
}

// The first pan of peanut tofu is empty at 12:09 pm, which is 69 minutes after opening.
test "a pan that would have been in time is flagged if it's set out a minute too early" {
  tab = open_tab("/")
  flag = "Peanut tofu (1B) would outstay its 2 h limit. Discard it at 12:08 pm."
  set_out_early(tab, 51)
  expect not flags(tab).any(it => it.starts_with("Peanut tofu (1B) would outstay"))
  set_out_early(tab, 52)
  expect flags(tab).has(flag) and tab.has_text(css(".warnings"), flag)
}

// The pan holds 67. By 11:30 am, 74/720 of 189 portions have been taken, which is 19.
test "a pan whose time is up by opening is discarded and refilled, and isn't charted" {
  tab = open_tab("/")
  advice = "Its time is up before anyone is served. Set the line out later."
  set_dish(tab, "Mac and cheese", [("Shorter holding time (minutes)", "30")])
  set_out_early(tab, 29)
  expect not tab.is_visible(advice)
  set_out_early(tab, 30)
  expect tab.is_visible(advice)
  set_out_early(tab, 60)
  expect flags(tab).any(flag => flag.contains("30 min limit. Discard it at 10:30 am, 11:00 am, "))
  expect rows(tab, "#refills")[..2] == [
    "10:30 am | 2A Mac and cheese | Discard about 67 | 67 portions | 0 portions",
    "11:00 am | 2A Mac and cheese | Discard about 67 | 67 portions | 19 portions",
  ]
  expect rows_of(tab, "#batches", "Mac")[0].ends_with("67 for 2A at 10:00 am 67 for 2A at 10:30 am")
  expect totals(tab).contains(" | 1,309 | ")
  expect tab.attribute(css("[data-place='2A'] .load:first-child"), "data-tip")
    == "11:00 am to 11:30 am: 19 portions"
}
