import test_tabs { css, open_tab }
import ./driving { set_out_early }

with test_tabs

test "the chart has a block for each pan, and stripes the one that outstays" {
  tab = open_tab("/")
  expect tab.count(css(".track[data-place='2A'] .load")) == 3
  expect tab.count(css(".load.timed_out")) == 1
  expect tab.attribute(css("[data-place='3B'] .timed_out"), "data-tip")
    == "11:00 am to 1:00 pm: 42 portions"
  expect tab.texts(css(".hours span")) == ["11:00 am", "11:45 am", "12:30 pm", "1:15 pm", "2:00 pm"]
}

test "the chart's blocks and a pan's bare floor are to scale" {
  set_time_limit(2m)
  tab = open_tab("/")
  track = tab.bounding_box(css(".track[data-place='3B']"))
  refill = tab.bounding_box(css("[data-place='3B'] .closed"))
  expect (180.0 * (refill.x - track.x) / track.width).round() == 120.0
  expect (180.0 * refill.width / track.width).round() == 60.0

  floor = css(".pan[data-place='2A'] .floor")
  whole = tab.bounding_box(css(".pan[data-place='2A'] .base")).height
  expect tab.bounding_box(floor).height < 0.05 * whole
  tab.type("Time of day", "62")
  expect tab.bounding_box(floor).height > 0.85 * whole
}

test "the chart starts at opening, even if the line is set out early" {
  tab = open_tab("/")
  block = css("[data-place='2A'] .load:first-child")
  as_it_comes = tab.attribute(block, "style")
  set_out_early(tab, 20)
  expect as_it_comes is not none and tab.attribute(block, "style") == as_it_comes
  expect tab.attribute(block, "data-tip") == "11:00 am to 12:03 pm: 67 portions"
  expect tab.texts(css(".hours span")) == ["11:00 am", "11:45 am", "12:30 pm", "1:15 pm", "2:00 pm"]
}
