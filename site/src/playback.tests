import test_tabs { css, open_tab, wait }
import ./reading { well }

with test_tabs

// The pan of mac and cheese holds 67 portions, and 45% of 420 students take 189 in all.
test "the slider shows what's left in a pan, which is full again after a refill" {
  tab = open_tab("/")
  tab.type("Time of day", "62")
  expect tab.texts(css("#stage output")) == ["12:02 pm"]
  expect well(tab, 2) == "Mac and cheese | 1 left"
  tab.type("Time of day", "63")
  expect well(tab, 2) == "Mac and cheese | 66 left"
}

test "the service plays, pauses, stops at closing, and starts over" {
  tab = open_tab("/")
  tab.click("Play the service")
  wait(8050ms)
  tab.click("Pause")
  wait(5s)
  expect tab.texts(css("#stage output")) == ["12:30 pm"]
  tab.click("Play the service")
  wait(20s)
  expect well(tab, 2) == "Mac and cheese | 12 left"
  tab.click("Play the service")
  expect tab.texts(css("#stage output")) == ["11:00 am"]
  tab.click("Taco night")
  wait(5s)
  expect tab.texts(css("#stage output")) == ["5:00 pm"]
}

test "the chart has a block for each pan, and stripes the one that outstays" {
  tab = open_tab("/")
  expect tab.count(css(".track[data-place='2A'] .load")) == 3
  expect tab.count(css(".load.timed_out")) == 1
  expect tab.attribute(css("[data-place='3B'] .timed_out"), "data-tip")
    == "11:00 am to 1:00 pm: 42 portions"
  expect tab.texts(css(".hours span")) == ["11:00 am", "11:45 am", "12:30 pm", "1:15 pm", "2:00 pm"]
}

test "the chart's blocks and a pan's bare floor are to scale" {
  set_time_limit(2m)
  tab = open_tab("/")
  track = tab.bounding_box(css(".track[data-place='3B']"))
  refill = tab.bounding_box(css("[data-place='3B'] .closed"))
  expect (180.0 * (refill.x - track.x) / track.width).round() == 120.0
  expect (180.0 * refill.width / track.width).round() == 60.0

  floor = css(".pan[data-place='2A'] .floor")
  whole = tab.bounding_box(css(".pan[data-place='2A'] .base")).height
  expect tab.bounding_box(floor).height < 0.05 * whole
  tab.type("Time of day", "62")
  expect tab.bounding_box(floor).height > 0.85 * whole
}
