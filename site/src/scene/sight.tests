// Drags that end where the counter can't be seen.
import test_tabs { BrowserTab, css, open_tab, wait }
import ../driving { open_copy, press }
import ../reading { well }

with test_tabs

fn open_window(width: Int, height: Int) -> BrowserTab {
  tab = open_tab("/")
  tab.resize(width, height)
  tab
}

fn middle(tab: BrowserTab, target: Str) -> (F64, F64) {
  box = tab.bounding_box(target)
  (box.x + box.width / 2.0, box.y + box.height / 2.0)
}

fn grab(tab: BrowserTab, target: Str) {
  tab.hover(target)
  tab.pointer_down()
  tab.point_at(target, 10.0, 10.0)
}

// The point is measured from the window's top left corner.
fn drag_to(tab: BrowserTab, x: F64, y: F64) {
  whole = tab.bounding_box(css("html"))
  tab.point_at(css("html"), x - whole.x, y - whole.y)
  expect tab.count(css(".dragged")) == 1
}

fn has_target(tab: BrowserTab) -> Bool { tab.count(css(".ring")) == 1 }

fn drop_for_nothing(tab: BrowserTab) {
  expect not has_target(tab)
  tab.pointer_up()
  expect tab.is_disabled("Undo") and tab.count(css(".dragged, .prompt")) == 0
}

// A test's pointer can't leave the window, so the window leaves the pointer.
test "a pan that's let go past the window's edge changes nothing" {
  set_time_limit(2m)
  tab = open_window(800, 900)
  grab(tab, "1A Jasmine rice")
  drag_to(tab, 730.0, middle(tab, "4B Meatballs").1)
  expect has_target(tab)
  if each(true, false) {
    tab.resize(640, 900)
    wait(100ms)
    drop_for_nothing(tab)
  } else {
    tab.pointer_up()
    expect well(tab, 4) == "Roast chicken | 4A · 1/2L × 4 in | Jasmine rice | 4B · 1/2L × 4 in"
  }
}

test "a place is a target for just as long as the pointer is inside the window" {
  set_time_limit(2m)
  tab = open_window(760, 900)
  grab(tab, "1A Jasmine rice")
  for place in ["3A Broccoli", "3C Garlic shrimp", "4A Roast chicken", "4B Meatballs"] {
    tab.resize(760, 900)
    (x, y) = middle(tab, place)
    drag_to(tab, x, y)
    (across, down) = (x.to_int_clamped(0, 760), y.to_int_clamped(0, 900))
    for margin in [2, -2] {
      for (width, height) in [(across + margin, 900), (760, down + margin)] {
        tab.resize(width, height)
        wait(100ms)
        expect has_target(tab) == (margin > 0)
      }
    }
  }

  drop_for_nothing(tab)
}

test "a place that's hidden under a warning or a notice isn't a target" {
  set_time_limit(2m)
  tab = open_window(1400, 400)
  tab.set_storage_full(true)
  press(tab, ["2A Mac and cheese", "6 in deep"])
  (overlay, place, scroll) =
    each((".unsaved", "3C Garlic shrimp", 200.0), (".toast", "1A Jasmine rice", 0.0))
  tab.scroll_by(css("#scene"), 0.0, -1000.0)
  tab.scroll_by(css("#scene"), 0.0, scroll)
  open_copy(tab, "")
  grab(tab, "4B Meatballs")
  (over, under) = (tab.bounding_box(css(overlay)), tab.bounding_box(place))
  (top, bottom) = (max(over.y, under.y), min(over.y + over.height, under.y + under.height))
  expect bottom - top > 4.0
  drag_to(tab, middle(tab, place).0, (top + bottom) / 2.0)
  expect not has_target(tab)
  tab.pointer_up()
  expect tab.is_visible("4B Meatballs")
}
