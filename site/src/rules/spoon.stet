// A spoon may be lifted from anywhere in its pan, and goes straight to anywhere on a line across
// the plate. So its possible paths make a fan, from the width of the pan to that of the plate.
import json { Json }
import ./measures { Area, Point }

// Where students hold the plate, and how far that is to the right of the pan's middle.
pub table Plate | label: Str                | offset: Int {
  left          | "To the left of the pan"  | -200
  ahead         | "In front of the pan"     | 0
  right         | "To the right of the pan" | 200
}

pub Plate is Json

// The plate is on the tray slide, this far in front of the wells.
const reach = 140

const plate_width = 200

// Returns where the plate's middle is.
pub fn Plate.position(self, pan: Area) -> Point { Point { x: pan.middle().x + @offset, y: -reach } }

// Returns the left and right ends of the line that a spoon may land on.
pub fn landing_line(plate: Point) -> (Point, Point) {
  (Point { ..plate, x: plate.x - plate_width / 2 }, Point { ..plate, x: plate.x + plate_width / 2 })
}

// Whether any path from `pan` to the plate goes over `other`. Touching its edge doesn't count.
pub fn passes_over(pan: Area, plate: Point, other: Area) -> Bool {
  (left_end, right_end) = landing_line(plate)
  is_within_bounds = other.front < pan.back
    and other.left < max(pan.right, right_end.x)
    and other.right > min(pan.left, left_end.x)
  is_within_bounds
    and starts_before_end(pan, other, left_end)
    and starts_before_end(other, pan, right_end)
}

// As seen from this point of the plate, whether some of `a` is to the left of some of `b`. It
// compares the bearings of their corners, multiplied out so that nothing is rounded.
fn starts_before_end(a: Area, b: Area, plate: Point) -> Bool {
  (start, end) = (a.left - plate.x, b.right - plate.x)
  to_start = (if start < 0 { a.front } else { a.back }) - plate.y
  to_end = (if end > 0 { b.front } else { b.back }) - plate.y
  start * to_end < end * to_start
}

// One moment of one spoonful. It was lifted at `from`, will land `aside` to the right of the
// plate's middle, and has `to_go / whole` of its way left. A millimeter is `scale` of its units, so
// a path can start and end between the millimeters.
pub data Spoonful { from: Point, aside: Int, to_go: Int, whole: Int, scale: Int }
  where 0 < to_go <= whole and scale > 0

pub spec fn Spoonful.is_from(self, pan: Area) -> Bool {
  pan.left * @scale <= @from.x <= pan.right * @scale
    and pan.front * @scale <= @from.y <= pan.back * @scale
}

// Students put food anywhere within 10 cm of the middle.
pub spec fn Spoonful.lands_on_plate(self) -> Bool { @aside.abs() <= 100 * @scale }

pub spec fn Spoonful.is_over(self, plate: Point, other: Area) -> Bool {
  x = (@from.x - plate.x * @scale) * @to_go + @aside * (@whole - @to_go)
  y = (@from.y - plate.y * @scale) * @to_go
  unit = @whole * @scale
  (other.left - plate.x) * unit < x < (other.right - plate.x) * unit
    and (other.front - plate.y) * unit < y < (other.back - plate.y) * unit
}

pub proof fn no_path_is_missed(spoonful: Spoonful, pan: Area, plate: Point, other: Area) {
  require plate.y < pan.front and plate.y < other.front
  require spoonful.is_from(pan) and spoonful.lands_on_plate() and spoonful.is_over(plate, other)
  claim passes_over(pan, plate, other)

  Spoonful { from, aside, to_go, whole, scale } = spoonful
  (left_x, right_x) = (plate.x - 100, plate.x + 100)
  (pan_scale, other_scale) = (to_go * scale, whole * scale)
  y = (from.y - plate.y * scale) * to_go

  // The spoonful is between those that left with it for the two ends of the line.
  prove -100 * scale * (whole - to_go) <= aside * (whole - to_go) <= 100 * scale * (whole - to_go)
  leftmost = (from.x - left_x * scale) * to_go
  rightmost = (from.x - right_x * scale) * to_go
  prove (pan.left - left_x) * pan_scale <= leftmost < (other.right - left_x) * other_scale
  prove (other.left - right_x) * other_scale < rightmost <= (pan.right - right_x) * pan_scale
  prove y <= (pan.back - plate.y) * pan_scale
  stays_short_of(pan.left - left_x, pan_scale, other.right - left_x, other_scale)
  stays_short_of(right_x - pan.right, pan_scale, right_x - other.left, other_scale)
  stays_short_of(plate.y - pan.back, pan_scale, plate.y - other.front, other_scale)
  prove every end: Point {
    (if end.x == left_x and end.y == plate.y { starts_before_end(pan, other, end) })
      and (if end.x == right_x and end.y == plate.y { starts_before_end(other, pan, end) })
  } by {
    if end.y == plate.y {
      if end.x == left_x {
        share_a_bearing(pan, pan_scale, other, other_scale, end, leftmost, y)
      }

      if end.x == right_x {
        share_a_bearing(other, other_scale, pan, pan_scale, end, rightmost, y)
      }
    }
  }
}

// Part of the way from the plate to `start` is never farther out than both of them.
proof fn stays_short_of(start: Int, part: Int, edge: Int, whole: Int) {
  require 0 < part <= whole and start * part < edge * whole
  claim edge > min(start, 0)
}

// The line from `plate` toward (x, y) goes through both areas, each at its own scale.
proof fn share_a_bearing(
  a: Area,
  a_scale: Int,
  b: Area,
  b_scale: Int,
  plate: Point,
  x: Int,
  y: Int,
) {
  spec start = a.left - plate.x
  spec end = b.right - plate.x

  require a_scale > 0 and b_scale > 0 and plate.y < a.front and plate.y < b.front
  require (a.front - plate.y) * a_scale <= y <= (a.back - plate.y) * a_scale
  require (b.front - plate.y) * b_scale <= y <= (b.back - plate.y) * b_scale
  require start * a_scale <= x <= end * b_scale and start * a_scale < end * b_scale

  claim starts_before_end(a, b, plate)
}
