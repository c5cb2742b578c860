import test_tabs { css, open_tab, wait }
import ./driving { set_students }
import ./reading { well }

with test_tabs

// The pan of mac and cheese holds 67 portions, and 45% of 420 students take 189 in all.
test "the slider shows what's left in a pan, which is full again after a refill" {
  tab = open_tab("/")
  tab.type("Time of day", "62")
  expect tab.texts(css("#stage output")) == ["12:02 pm"]
  expect well(tab, 2) == "Mac and cheese | 1 left"
  tab.type("Time of day", "63")
  expect well(tab, 2) == "Mac and cheese | 66 left"
}

test "the service plays, pauses, stops at closing, and starts over" {
  tab = open_tab("/")
  tab.click("Play the service")
  wait(8050ms)
  tab.click("Pause")
  wait(5s)
  expect tab.texts(css("#stage output")) == ["12:30 pm"]
  tab.click("Play the service")
  wait(20s)
  expect well(tab, 2) == "Mac and cheese | 12 left"
  tab.click("Play the service")
  expect tab.texts(css("#stage output")) == ["11:00 am"]
  tab.click("Taco night")
  wait(5s)
  expect tab.texts(css("#stage output")) == ["5:00 pm"]
}

test "a pan that isn't refilled stands empty until closing, and the chart has no block for that" {
  (students, place, emptied, last_left, blocks) = each(
    (
      410,
      "5B",
      177,
      "1 left",
      ["11:00 am to 12:16 pm: 51 portions", "12:16 pm to 1:57 pm: 51 portions"][..],
    ),
    (0, "1A", 120, "48 left", ["11:00 am to 1:00 pm: 0 portions"][..]),
  )
  tab = open_tab("/")
  set_students(tab, students)
  track = ".track[data-place='{place}']"
  expect tab.count(css("{track} .load")) == blocks.size
  for index, block in blocks {
    expect tab.attribute(css("{track} .load:nth-child({index + 1})"), "data-tip") == block
  }

  pan = ".pan[data-place='{place}']"
  for (now, left) in [(emptied - 1, last_left), (emptied, "0 left"), (180, "0 left")] {
    tab.type("Time of day", "{now}")
    expect tab.texts(css(".slot[aria-label^='{place}'] small")) == [left]
    is_bare = tab.attribute(css("{pan} .floor"), "d") == tab.attribute(css("{pan} .rim"), "d")
    expect is_bare == (left == "0 left")
  }
}
