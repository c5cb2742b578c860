import test_tabs { BrowserTab, css, open_tab }
import ./driving { counter_tab, delete_counter, open_kitchen, press }
import ./reading { counter_names, notices, well }
import ./rules/well as wells { Well }

with test_tabs

test "Undo goes back to the counter that it changes, and a reload keeps the result" {
  tab = open_tab("/")
  tab.click("2A Mac and cheese")
  tab.click("Full pan")
  expect tab.is_disabled("Undo")
  tab.click("Remove")
  tab.click("Salad bar")
  tab.press("ctrl+z")
  expect well(tab, 2) == "Mac and cheese | 2A · 1/1 × 4 in"
  tab.click("Redo")
  tab.reload()
  expect well(tab, 2) == "1/1 cover"
}

test "Redo goes to the counter that it changes" {
  tab = open_tab("/")
  for name in ["2A Mac and cheese", "Remove", "Salad bar", "Undo", "Redo"] { tab.click(name) }
  expect tab.is_visible("Setup sheet: Main line") and well(tab, 2) == "1/1 cover"
}

test "a deleted counter gives way to the first, Undo shows it again, and Redo leaves it" {
  tab = open_tab("/")
  delete_counter(tab, "Taco night")
  expect tab.is_visible("Setup sheet: Main line") and notices(tab) == ""
  tab.press("ctrl+z")
  expect tab.is_visible("Setup sheet: Taco night")
  press(tab, ["Breakfast"])
  tab.press("ctrl+shift+z")
  expect counter_names(tab) == ["Main line", "Salad bar", "Breakfast"]
  expect tab.is_visible("Setup sheet: Main line")
}

type Edit = add_well | add_counter | delete_counter

test "wherever they're pressed, Undo and Redo show the page as it was before and after the change" {
  set_time_limit(2m)
  (changes, stride) = ([Edit.all[each(0..3)], Edit.all[each(0..3)]], each(0..3))
  names: List<Text> = ["North", "South", "East", "West"]
  counters = names.map(name => Counter { name, wells: [Well.covered(:hot)] })
  tab = open_kitchen([], counters)
  var before = List<List<Text>>(), after = List<List<Text>>()
  for index, change in changes {
    press(tab, [counter_tab(stride * (index + 1) % counter_names(tab).size)])
    before.push(outline(tab))
    controls: List<Text> = match change {
      :add_well => [css("[aria-label^='Well 1,']"), "Add a well to its right"]
      :add_counter => [css(".new-counter"), "Save"]
      :delete_counter => ["Service settings", "Delete counter"]
    }

    press(tab, controls)
    after.push(outline(tab))
  }

  for index, _ in reverse changes {
    press(tab, [counter_tab((stride + 1) % counter_names(tab).size)])
    for (name, seen) in [("Undo", before), ("Redo", after), ("Undo", before)] {
      press(tab, [name])
      expect outline(tab) == seen[index]
    }
  }

  for index, _ in changes {
    press(tab, [counter_tab((stride + 2) % counter_names(tab).size)])
    press(tab, ["Redo"])
    expect outline(tab) == after[index]
  }
}

fn outline(tab: BrowserTab) -> List<Text> { tab.texts(css("[role=tab], #sheet h2, #diagram h4")) }
