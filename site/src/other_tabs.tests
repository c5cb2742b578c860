// What a tab shows, and which counter it and its form are on, while another tab makes changes.
import json
import test_tabs { BrowserTab, css, open_blank_tab, open_tab, wait }
import ./driving {
  counter_tab, delete_counter, open_copy, open_kitchen, press, set_service, set_students,
}
import ./reading { counter_names, facts, notices, stored, well }
import ./rules/counter { Counter }
import ./rules/dish { Heat }
import ./rules/saved { SavedKitchen }
import ./rules/well as wells { Well }
import ./samples { sample_kitchen }

with test_tabs

fn is_on(tab: BrowserTab, index: Int) -> Bool {
  tab.attribute(counter_tab(index), "aria-selected") == "true"
}

test "a change in another tab shows here, and can't be undone from here" {
  (first, second) = (open_tab("/"), open_tab("/"))
  first.click("2A Mac and cheese")
  first.click("6 in deep")
  second.click("2A Mac and cheese")
  second.click("Half pan")
  expect well(first, 2) == "Mac and cheese | 2A · 1/2 × 6 in | 1/2 cover"
  expect first.is_disabled("Undo") and facts(first).is_empty()
}

test "a tab follows its counter through a renaming, and uses the new name when it's deleted" {
  (first, second) = (open_tab("/"), open_tab("/"))
  for tab in [first, second] { press(tab, ["Salad bar"]) }
  set_service([second, first][each(0, 1)], [("Name", "Greens")])
  expect first.is_visible("Setup sheet: Greens") and notices(first) == ""
  delete_counter(second, "Greens")
  expect first.is_visible("Setup sheet: Taco night")
  expect first.is_visible(
    "Greens was deleted or replaced, so this tab went to another counter, Taco night."
  )
}

test "a tab whose counter is deleted goes to the one that's now in its place, or else the last" {
  (first, second) = (open_tab("/"), open_tab("/"))
  press(first, ["Salad bar"])
  for gone in ["Main line", "Salad bar"] { delete_counter(second, gone) }
  expect first.is_visible("Setup sheet: Taco night")
  press(first, ["Breakfast"])
  delete_counter(second, "Breakfast")
  expect first.is_visible("Setup sheet: Taco night")
}

test "the settings save to, or delete, their own counter when two have one name" {
  set_time_limit(2m)
  (first, second) = (open_tab("/"), open_tab("/"))
  for _ in 0..2 { press(first, [css(".new-counter"), "Save"]) }
  press(second, [counter_tab(4), "Add Queso", "1A Cover", "Service settings"])
  second.type("Students", "77")
  delete_counter(first, "Main line")
  expect second.value("Students") == "77" and notices(second) == ""
  (button, expected): (Text, List<(Int, Int)>) =
    each(("Save", [(1, 77), (0, 300)]), ("Delete counter", [(0, 300)]))
  press(second, [button])
  expect stored(first).counters[3..].map(it => (it.pans().size, Int(it.service.students)))
    == expected
}

test "a tab with no form open stays on its counter when two have one name" {
  set_time_limit(2m)
  (first, second) = (open_tab("/"), open_tab("/"))
  for students in [100, 200] {
    press(first, [css(".new-counter"), "Save"])
    set_students(first, students)
  }

  press(second, [counter_tab(4)])
  delete_counter(first, "Main line")
  expect second.has_text(css("#sheet > header"), "100 students") and notices(second) == ""
}

test "a form closes, and saves nothing, when another tab deletes its counter" {
  (first, second) = (open_tab("/"), open_tab("/"))
  first.click("Service settings")
  second.click("Service settings")
  second.click("Delete counter")
  expect first.count(css("dialog")) == 0 and first.has_text(css(".toasts"), "nothing was saved")
  expect counter_names(first) == ["Salad bar", "Taco night", "Breakfast"]
}

// The supervisor is in the other tab, and may not be back for a while.
test "when its counter is deleted, a form closes, and the tab says so until that's been read" {
  (first, second) = (open_tab("/"), open_tab("/"))
  has_form = each(true, false)
  press(first, ["Salad bar"])
  if has_form {
    press(first, ["Service settings"])
    first.type("Students", "77")
  }

  delete_counter(second, "Salad bar")
  wait(10m)
  expect first.count(css("dialog")) == 0 and first.is_visible("Setup sheet: Taco night")
  expect first.is_visible(
    "Salad bar was deleted or replaced, so this tab went to another counter, Taco night."
  )
  expect first.is_visible(
    "Service settings was closed and nothing was saved, since its counter was deleted or replaced."
  ) == has_form
  expect stored(first).counters == sample_kitchen().counters.filter(it => it.name != "Salad bar")
}

test "a form whose tab missed a deletion changes no other counter when it's sent" {
  tab = open_tab("/")
  press(tab, ["Salad bar", "Service settings"])
  tab.type("Students", "77")
  var newer = sample_kitchen()
  _ = newer.counters.remove(1)
  tab.store(:local, "kitchen", json.encode(newer), is_heard: false)
  press(tab, [each("Save", "Delete counter")])
  expect stored(tab) == newer and tab.count(css("dialog")) == 0
  expect notices(tab).contains("was closed")
    and notices(tab).contains("went to another counter, Taco night")
}

test "a tab keeps to its counter when another opens a copy that has no ids" {
  (first, second) = (open_tab("/"), open_tab("/"))
  press(first, ["Taco night", "Service settings"])
  first.type("Students", "77")
  older = SavedKitchen {
    ..sample_kitchen(),
    counters: sample_kitchen().counters.reversed().map(it => Counter { ..it, id: "" }),
  }

  open_copy(second, json.encode(older).replace(`"id":"",`, ""))
  expect is_on(first, 1) and first.value("Students") == "77" and notices(first) == ""
}

type Step = add | delete_first | delete_second | delete_last | rename | open_another | undo

// These are alike in every way, and are just what New counter makes.
fn triplets() -> List<Counter> {
  wells = [Heat.hot, :hot, :cold].map(Well.covered)
  List.filled(3, Counter { name: "New counter", wells })
}

// The model tells the counters apart by numbers, and keeps a list of those for each version.
fn take_step(tab: BrowserTab, step: Step, unused: Int, edit versions: List<List<Int>>) {
  var numbers = versions[versions.size - 1]
  match step {
    :add => {
      press(tab, [css(".new-counter"), "Save"])
      numbers.push(unused)
    }
    :delete_first | :delete_second | :delete_last => {
      index = if step == :delete_last { numbers.size - 1 } else { Int(step == :delete_second) }
      delete_counter(tab, counter_tab(index))
      _ = numbers.remove(index)
    }
    :rename => {
      press(tab, [counter_tab(1)])
      set_service(tab, [("Name", "{unused}")])
    }
    :open_another => {
      counters = triplets().map(it => Counter { ..it, spare: unused })
      open_copy(tab, json.encode(SavedKitchen { dishes: [], counters }))
      numbers = [unused, unused + 1, unused + 2]
    }
    :undo => {
      if versions.size > 1 {
        press(tab, ["Undo"])
        _ = versions.pop()
      }

      return
    }
  }

  versions.push(numbers)
}

// The watching tab is frozen, so it only hears how things ended up.
test "whatever another tab does, a form changes just its own counter, or closes and says so" {
  set_time_limit(2m)
  steps = [Step.all[each(0..Step.all.size)], Step.all[each(0..Step.all.size)]]
  changer = open_kitchen([], triplets())
  watchers = [1, 2].map(number => {
    tab = open_blank_tab(browser: "watcher {number}")
    tab.store(:local, "kitchen", changer.stored(:local, "kitchen"))
    tab.visit("/")
    press(tab, [counter_tab(number), "Service settings"])
    (number, tab)
  })

  var versions: List<List<Int>> = [[0, 1, 2]]
  for index, step in steps { take_step(changer, step, 20 + 10 * index, edit versions) }
  for (number, tab) in watchers {
    tab.store(:local, "kitchen", changer.stored(:local, "kitchen"))
    var expected = stored(changer).kitchen().counters
    if versions[versions.size - 1].find(number) is some(index) {
      expect is_on(tab, index) and notices(tab) == ""
      tab.type("Students", "77")
      press(tab, ["Save"])
      expected[index].service.students = 77
    } else {
      expect notices(tab).contains("was closed") and notices(tab).contains("this tab went to")
    }

    expect tab.count(css("dialog")) == 0 and stored(tab).kitchen().counters == expected
  }
}
