// What's been entered in an open form, while the kitchen changes behind it.
import json
import test_tabs { BrowserTab, css, open_tab, role, wait }
import ../driving { edit_dish, open_kitchen, press, set_dish, set_service }
import ../reading { stored }
import ../rules/counter { Counter }
import ../rules/fixtures { counter_of, rice, satay, tofu, well_of }
import ../rules/saved { SavedKitchen }
import ../rules/well { Well }

with test_tabs

const started_over = "Another tab changed what's in this form, so it has started over."

test "an allergen that's being ticked outlasts the end of a rearrangement" {
  tab = open_tab("/")
  press(tab, ["2A Mac and cheese", "Rearrange", "Edit this dish"])
  tab.click("mustard")
  wait(1s)
  tab.click("Save")
  expect tab.has_text(css(".piece[data-place='2A']"), "mustard")
}

test "a new dish outlasts another tab's change to a pan" {
  (first, second) = (open_tab("/"), open_tab("/"))
  first.click("New dish")
  first.type("Name", "Korma")
  press(second, ["2A Mac and cheese", "6 in deep"])
  expect first.value("Name") == "Korma"
}

test "a counter's settings stay open when another tab deletes the counter before it" {
  (first, second) = (open_tab("/"), open_tab("/"))
  press(first, ["Salad bar", "Service settings"])
  first.type("Students", "77")
  press(second, ["Service settings", "Delete counter"])
  expect first.value("Name") == "Salad bar" and first.value("Students") == "77"
  expect first.count(css(".toast, .alert")) == 0
}

test "a ticked allergen isn't lost in silence when another tab changes the dish and undoes that" {
  (first, second) = (open_tab("/"), open_tab("/"))
  edit_dish(first, "Peanut tofu")
  first.click("sesame")
  press(second, ["2A Mac and cheese", "6 in deep"])
  expect first.is_checked("sesame") and not first.has_text(css("dialog"), "started over")
  set_dish(second, "Peanut tofu", [("Portion (fl oz)", "6")])
  press(second, ["Undo"])
  expect not first.is_checked("sesame") and first.value("Portion (fl oz)") == "5"
  expect first.texts(css("dialog .alert")) == ["{started_over} That has now happened 2 times."]
}

test "the form of a dish that another tab deletes starts over, to add a dish" {
  (first, second) = (open_tab("/"), open_tab("/"))
  for tab in [first, second] { edit_dish(tab, "Sausage") }
  press(second, ["Delete dish"])
  expect first.texts(css("dialog :is(h2, .alert)")) == ["Add a dish", started_over]
}

test "typed students aren't lost in silence when another tab changes a limit and undoes that" {
  (first, second) = (open_tab("/"), open_tab("/"))
  press(first, ["Service settings"])
  first.type("Students", "77")
  press(second, ["2A Mac and cheese", "6 in deep"])
  expect first.value("Students") == "77" and not first.has_text(css("dialog"), "started over")
  set_service(second, [("Hot food (minutes)", "90")])
  press(second, ["Undo"])
  expect first.value("Students") == "420" and first.value("Hot food (minutes)") == "120"
  expect first.has_text(css("dialog"), "started over")
}

// The first is this tab's own Rearrange, and the rest are changes in another tab.
type Change = rearranged | pans | rice | tofu | service | holding | earlier_counter

fn make(tab: BrowserTab, change: Change) {
  var kitchen = stored(tab)
  match change {
    :rearranged => return wait(1s)
    :pans => kitchen.counters[1].wells = [Well.covered(:cold)]
    :rice => kitchen.dishes[0].portion = 9
    :tofu => kitchen.dishes[2].portion = 9
    :service => kitchen.counters[1].service.students = 9
    :holding => kitchen.holding.hot = 99
    :earlier_counter => _ = kitchen.counters.remove(0)
  }

  tab.store(:local, "kitchen", json.encode(SavedKitchen(kitchen.kitchen())))
}

test "a form keeps its entries unless what it shows has changed, and never undoes a change" {
  set_time_limit(2m)
  (controls, shown): (List<Text>, List<Change>) = each(
    (["New dish"], []),
    (["Edit this dish"], [:rice]),
    (["Edit a dish", role(:menuitem, "Rice")], [:rice]),
    (["New counter"], [:holding]),
    (["Service settings"], [:service, :holding]),
  )
  change = Change.all[each(0..Change.all.size)]
  earlier = Counter { name: "Earlier", wells: [Well.covered(:hot)] }
  tab = open_kitchen(
    [rice, satay, tofu],
    [earlier, counter_of([well_of([(rice, :half), (satay, :half)])])],
  )
  press(tab, ["Test", "1A Rice"])
  if change == :rearranged { press(tab, ["Rearrange"]) }
  press(tab, controls)
  (name, before) = (tab.value("Name"), stored(tab))
  tab.type("Name", "Entered")
  make(tab, change)
  changed = stored(tab)
  expect changed != before
  expect tab.value("Name") == if shown.has(change) { name } else { "Entered" }
  expect tab.has_text(css("dialog"), "started over") == shown.has(change)

  // Saving adds or renames one thing, and that's all.
  tab.type("Name", "Entered")
  press(tab, ["Save"])
  var after = stored(tab)
  expect after != changed
  after.dishes.truncate(changed.dishes.size)
  after.counters.truncate(changed.counters.size)
  expect json.encode(after).replace("Entered", name) == json.encode(changed)
}

// Whatever the form shows, each loss needs a notice that wasn't there when the entry was made.
test "through any run of changes and their undoing, a form keeps an entry or newly says it hasn't" {
  set_time_limit(2m)
  controls: List<Text> = each(
    ["New dish"],
    ["Edit a dish", role(:menuitem, "Rice")],
    ["New counter"],
    ["Service settings"],
  )
  wells = [Well.covered(:hot)]
  tab = open_kitchen([rice], [Counter { name: "Earlier", wells }, counter_of(wells)])
  press(tab, ["Test"])
  changes = [Change.pans, :rice, :service, :holding]
  for first in changes {
    for second in changes {
      press(tab, controls)
      var versions: List<SavedKitchen> = [stored(tab)]
      for change in [first, second] {
        enter_through(tab, () => make(tab, change))
        versions.push(stored(tab))
      }

      for version in reverse versions[..2] {
        enter_through(tab, () => tab.store(:local, "kitchen", json.encode(version)))
      }

      press(tab, ["Cancel"])
    }
  }
}

fn enter_through(tab: BrowserTab, change: fn()) {
  tab.type("Name", "E")
  earlier = tab.texts(css("dialog .alert"))
  change()
  notices = tab.texts(css("dialog .alert"))
  expect (tab.value("Name") == "E") == (notices == earlier)
  expect notices == earlier or notices.any(text => text.contains("started over"))
}

test "a dish can't be made cold once another tab has put it in a hot well" {
  (first, second) = (open_tab("/"), open_tab("/"))
  edit_dish(first, "Sausage")
  first.type("Served", "Cold")
  press(second, ["Add Sausage", "2A Mac and cheese"])
  press(first, ["Save"])
  expect second.is_visible("2A Sausage")
  expect first.is_visible("This is now on Main line, so it can't be made cold.")
  first.type("Served", "Hot")
  press(first, ["Save"])
  expect first.count(css("dialog")) == 0
}
