import test_tabs { BrowserTab, css }
import ../reading { open_kitchen }
import ../rules/fixtures { counter_of, rice, well_of }
import ../rules/sizes { PanSize }

with test_tabs

fn selected(tab: BrowserTab) -> Text? {
  tab.attribute(css(".slot[aria-pressed=true]"), "aria-label")
}

test "at the end of a long counter, a click on a small pan's label selects that pan" {
  set_time_limit(2m)
  ninths = well_of(List.filled(9, (rice, PanSize.ninth)))
  tab = open_kitchen([rice], [counter_of([ninths] + List.filled(11, well_of([(rice, :full)])))])
  (scene, label) = (tab.bounding_box(css("#scene")), tab.bounding_box(css("#slot-0-8 .tag")))
  tab.point_at(css("#scene"), label.x + label.width - 2.0 - scene.x, label.y + 5.0 - scene.y)
  tab.pointer_down()
  tab.pointer_up()
  expect selected(tab) == "1I Rice"
}
