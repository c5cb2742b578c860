// Which part of the counter's picture can be seen.
import page { Rect }
import extra/sortable/dragging { Point }

// The picture shows where it's inside all of `frames`, and under none of `overlays`.
pub data Sight { frames: List<Rect>, overlays: List<Rect> }

// The picture scrolls within its own box and with the page, under the warning and the notices.
pub fn Sight.measure() -> Sight {
  (width, height) = Window.size()
  window = Rect { x: 0.0, y: 0.0, width: F64(width), height: F64(height) }
  Sight {
    frames: [window] + [".scroller"].filter_map(selector => page.rect(selector)),
    overlays: [".unsaved", ".toasts"].filter_map(selector => page.rect(selector)),
  }
}

pub fn Sight.shows(self, point: Point) -> Bool {
  @frames.all(frame => is_inside(point, frame))
    and not @overlays.any(overlay => is_inside(point, overlay))
}

fn is_inside(point: Point, box: Rect) -> Bool {
  box.x <= point.x < box.x + box.width and box.y <= point.y < box.y + box.height
}

// A page test can't take the pointer above the window or to its left.
test "a counter that's scrolled up and to the left is only in sight inside the window" {
  window = Rect { x: 0.0, y: 0.0, width: 1400.0, height: 650.0 }
  sight = Sight {
    frames: [window, Rect { x: -90.0, y: -195.0, width: 1600.0, height: 338.0 }],
    overlays: [],
  }

  for (x, y) in [(530.0, -65.0), (530.0, -0.5), (-0.5, 50.0), (1400.0, 50.0), (530.0, 143.0)] {
    expect not sight.shows(Point { x, y })
  }

  expect sight.shows(Point { x: 0.0, y: 0.0 }) and sight.shows(Point { x: 1399.5, y: 142.5 })
}
