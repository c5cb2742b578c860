// Turns places on the counter into places in its picture, as seen by a student who stands at the
// middle of the tray slide.
import ../rules/layout { Cell, Slot }
import ../rules/measures { Area, Point, slot_area }
import ../rules/spoon { Plate, landing_line }

// The eye is farther off than a real student's, so that the back pans stay large enough to label.
const eye_distance = 3600.0
const eye_height = 2500.0

// The picture's origin is the middle of the wells' front edge.
pub const top = -440.0
pub const height = 668.0

pub data Spot { x: F64, y: F64 }

pub fn Spot.text(self) -> Text { "{@x.to_fixed(1)},{@y.to_fixed(1)}" }

// A box in the picture, in percentages of the picture's size.
pub data Frame { left: F64, top: F64, width: F64, height: F64 }

// `length` runs from the first well's left edge to the last one's right edge, and the countertop
// goes on for `overhang` at each end.
pub data Camera { length: Int, overhang: Int }

pub fn well_area(well: Int) -> Area { slot_area(well, Slot { size: :full, column: 0, row: 0 }) }

// A plate that's held to one side needs more room past the last well.
pub fn Camera.new(well_count: Int, plate: Plate) -> Camera {
  Camera {
    length: well_area(well_count - 1).right,
    overhang: if plate == :ahead { 60 } else { 250 },
  }
}

// The tray slide is nearest, so it's the widest thing in the picture.
pub fn Camera.width(self) -> F64 { F64(@length + 2 * @overhang) * 1.09 }

pub fn Camera.project(self, point: Point) -> Spot {
  scale = eye_distance / (eye_distance + F64(point.y))
  Spot { x: (F64(point.x) - F64(@length) / 2.0) * scale, y: eye_height * (scale - 1.0) }
}

// Returns the point that's drawn these fractions of the way across and down the picture.
pub fn Camera.point_at(self, across: F64, down: F64) -> Point? {
  scale = 1.0 + (top + down * height) / eye_height
  x = (across - 0.5) * @width() / scale + F64(@length) / 2.0
  y = eye_distance / scale - eye_distance
  Point { x: try x.round().to_int(), y: try y.round().to_int() }
}

// Returns the path of a line through these points.
pub fn Camera.line(self, points: [Point]) -> Text {
  "M{points.map(point => @project(point).text()).join(" L")}"
}

pub fn Camera.outline(self, area: Area) -> Text { "{@line(corners(area))} Z" }

// Returns an area's corners, from the front left, by way of the back.
pub fn corners(area: Area) -> [Point; 4] {
  [
    Point { x: area.left, y: area.front },
    Point { x: area.left, y: area.back },
    Point { x: area.right, y: area.back },
    Point { x: area.right, y: area.front },
  ]
}

pub fn inset(area: Area, by: Int) -> Area {
  Area {
    left: area.left + by,
    right: area.right - by,
    front: area.front + by,
    back: area.back - by,
  }
}

// Returns the upright box that best covers an area, for a label or a button.
pub fn Camera.frame(self, area: Area) -> Frame {
  middle = area.middle()
  left = @project(Point { x: area.left, y: middle.y }).x
  right = @project(Point { x: area.right, y: middle.y }).x
  back = @project(Point { x: middle.x, y: area.back }).y
  front = @project(Point { x: middle.x, y: area.front }).y
  Frame {
    left: 50.0 + 100.0 * left / @width(),
    top: 100.0 * (back - top) / height,
    width: 100.0 * (right - left) / @width(),
    height: 100.0 * (front - back) / height,
  }
}

// Returns how many degrees to skew an area's frame by, so that it leans as the area does.
pub fn Camera.lean(self, area: Area) -> F64 {
  ((F64(area.middle().x) - F64(@length) / 2.0) / eye_height).atan().to_degrees()
}

test "what's farther from the student is higher, and nearer the middle" {
  camera = Camera(2, :ahead)
  expect camera.project(Point { x: 0, y: 0 }).text() == "-344.0,0.0"
  expect camera.project(Point { x: 0, y: 400 }).text() == "-309.6,-250.0"
}

test "the plate for a small pan at the end of a counter is all in the picture" {
  (well_count, plate) = (each(1, 5, 24), Plate.all[each(0..Plate.all.size)])
  camera = Camera(well_count, plate)
  for (well, column) in [(0, Cell(0)), (well_count - 1, Cell(4))] {
    (left, right) =
      landing_line(plate.position(slot_area(well, Slot { size: :ninth, column, row: 0 })))
    expect [left, right].all(end => camera.project(end).x.abs() < camera.width() / 2.0)
  }
}
