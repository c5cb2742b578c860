import test_tabs { BrowserTab, css, wait }
import ../driving { open_kitchen }
import ../reading { selected }
import ../rules/fixtures { counter_of, rice, well_of }
import ../rules/measures { Point }
import ../rules/sizes { PanSize }
import ../rules/well { Well }
import ./camera { corners, inset, top }

with test_tabs

test "at the end of a long counter, a click on a small pan's label selects that pan" {
  set_time_limit(2m)
  ninths = well_of(List.filled(9, (rice, PanSize.ninth)))
  tab = open_kitchen([rice], [counter_of([ninths] + List.filled(11, well_of([(rice, :full)])))])
  (scene, label) = (tab.bounding_box(css("#scene")), tab.bounding_box(css("#slot-0-8 .tag")))
  tab.point_at(css("#scene"), label.x + label.width - 2.0 - scene.x, label.y + 5.0 - scene.y)
  tab.pointer_down()
  tab.pointer_up()
  expect selected(tab) == "1I Rice"
}

// Points at where this point of the counter is drawn.
fn aim(tab: BrowserTab, camera: Camera, point: Point) {
  spot = camera.project(point)
  scale = tab.bounding_box(css("#scene")).width / camera.width()
  tab.point_at(css("#scene"), (spot.x + camera.width() / 2.0) * scale, (spot.y - top) * scale)
}

test "a click or a drop in any corner of a pan goes to that pan" {
  set_time_limit(5m)
  (well_count, is_at_left) = (each(5, 12), each(true, false))
  var wells = List.filled(well_count, Well.covered(:hot))
  wells[if is_at_left { 0 } else { well_count - 1 }] =
    well_of([(rice, :half_long), (rice, :quarter), (rice, :quarter)])
  (counter, camera) = (counter_of(wells), Camera(well_count, :ahead))
  tab = open_kitchen([rice], [counter])
  tab.resize(2600, 1200)
  for placed in counter.pans() {
    for corner in corners(inset(placed.area(), 15)) {
      aim(tab, camera, corner)
      tab.pointer_down()
      tab.pointer_up()
      expect selected(tab) == "{placed.place.label()} Rice"

      // The ring that marks the selection also marks where a drag will land.
      ring = tab.attribute(css(".ring"), "d")
      tab.hover("Add Rice")
      tab.pointer_down()
      aim(tab, camera, placed.area().middle())
      aim(tab, camera, corner)
      wait(100ms)
      expect tab.count(css(".dragged")) == 1 and tab.attribute(css(".ring"), "d") == ring
      tab.point_at(css("h1"), 5.0, 5.0)
      tab.pointer_up()
    }
  }
}
