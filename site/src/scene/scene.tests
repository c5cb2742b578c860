import test_tabs { css, open_tab }

with test_tabs

test "each counter is drawn with its own pans, covers and bars" {
  tab = open_tab("/")
  parts = [".pan", ".cover", ".bar", ".opening.hot", ".opening.cold"]
  expect parts.map(part => tab.count(css("#scene {part}"))) == [11, 0, 5, 4, 1]
  tab.click("Taco night")
  expect parts.map(part => tab.count(css("#scene {part}"))) == [7, 1, 3, 2, 2]
}

// The middle well runs from x = -162 to 162, and a point that's y back is scaled by 3600 / (3600 +
// y).
test "the middle well's bars and the shrimp's fan and plate are drawn in the right places" {
  tab = open_tab("/")
  first_bar = "M-168.1,-112.7 L-167.5,-120.3 L167.5,-120.3 L168.1,-112.7 Z"
  expect tab.count(css(".bar[d='{first_bar}']")) == 1
  expect tab.attribute(css("[data-from='3C'] .fan-edge"), "d")
    == "M-104.0,101.2 L-147.6,-222.7 L-141.3,-319.8 L141.3,-319.8 L147.6,-222.7 L104.0,101.2 Z"
  radius = tab.attribute(css("[data-from='3C'] .china"), "rx")?.to_float()
  expect radius?.to_fixed(1) == "104.0"
}
