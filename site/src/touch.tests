// Placing and dragging with a finger.
import test_tabs { BrowserTab, css, open_blank_tab, wait }
import ./reading { flags, well }

with test_tabs

const rice_in_front = "Jasmine rice | 1A · 1/2 × 4 in | Peanut tofu | 1B · 1/2 × 4 in"
const tofu_in_front = "Peanut tofu | 1A · 1/2 × 4 in | Jasmine rice | 1B · 1/2 × 4 in"
const queso_added = "Queso | 2A · 1/2 × 4 in | Mac and cheese | 2B · 1/2 × 4 in"

fn open_touch_screen(width: Int, height: Int) -> BrowserTab {
  tab = open_blank_tab()
  tab.add_touch_screen()
  tab.resize(width, height)
  tab.visit("/")
  tab
}

fn open_phone() -> BrowserTab { open_touch_screen(390, 800) }
fn open_tablet() -> BrowserTab { open_touch_screen(1024, 1366) }

// A finger lifts a thing by resting on it.
fn lift(tab: BrowserTab, target: Str) {
  tab.finger_down(target, 50.0, 12.0)
  wait(1s)
  expect tab.count(css(".dragged")) == 1
}

fn is_empty_handed(tab: BrowserTab) -> Bool { tab.count(css(".dragged, .prompt")) == 0 }

test "taps place a dish and move a pan" {
  set_time_limit(2m)
  tab = open_phone()
  for name in ["Add Queso", "2A Mac and cheese"] { tab.tap(name) }
  expect well(tab, 2) == queso_added
  for name in ["1B Peanut tofu", "Move", "1A Jasmine rice"] { tab.tap(name) }
  expect well(tab, 1) == tofu_in_front and is_empty_handed(tab)
}

test "a finger drags a pan, without scrolling the page" {
  set_time_limit(2m)
  tab = open_phone()
  scene = tab.bounding_box(css("#scene"))
  lift(tab, "1A Jasmine rice")
  tab.finger_move("1B Peanut tofu", 50.0, 12.0)
  tab.finger_up()
  expect well(tab, 1) == tofu_in_front and flags(tab).size == 5 and is_empty_handed(tab)
  expect tab.bounding_box(css("#scene")) == scene
}

test "a finger drags a dish to a well, which refuses it if it's of the other heat" {
  set_time_limit(2m)
  tab = open_tablet()
  lift(tab, "Add Queso")
  tab.finger_move("5C Mixed greens", 50.0, 12.0)
  tab.finger_up()
  expect tab.is_visible("Queso is a hot dish, so it needs a hot well.") and tab.is_disabled("Undo")
  lift(tab, "Add Queso")
  tab.finger_move("2A Mac and cheese", 40.0, 40.0)
  tab.finger_up()
  expect well(tab, 2) == queso_added and is_empty_handed(tab)
}

test "a swipe across the pans scrolls the counter, and moves none of them" {
  set_time_limit(2m)
  tab = open_phone()
  scene = tab.bounding_box(css("#scene"))
  tab.finger_down("2A Mac and cheese", 40.0, 40.0)
  tab.finger_move("2A Mac and cheese", -100.0, 40.0)
  wait(1s)
  tab.finger_up()
  expect tab.bounding_box(css("#scene")).x < scene.x
  expect tab.is_disabled("Undo") and is_empty_handed(tab)
}

test "a drag that's interrupted puts the pan back" {
  set_time_limit(2m)
  tab = open_phone()
  lift(tab, "1B Peanut tofu")
  tab.finger_move("1A Jasmine rice", 50.0, 12.0)
  tab.cancel_touch()
  expect is_empty_handed(tab)
  tab.tap("1A Jasmine rice")
  expect well(tab, 1) == rice_in_front and tab.is_disabled("Undo")
}
