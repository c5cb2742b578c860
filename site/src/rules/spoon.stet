// A spoon may be lifted from anywhere in its pan, and goes straight to the middle of the plate. So
// its possible paths make a fan, which is as wide as the pan and narrows to a point.
import json { Json }
import ./measures { Area, Point }

// Where students hold the plate, and how far that is to the right of the pan's middle.
pub table Plate | label: Str                | offset: Int {
  left          | "To the left of the pan"  | -200
  ahead         | "In front of the pan"     | 0
  right         | "To the right of the pan" | 200
}

pub Plate is Json

// The plate is on the tray slide, this far in front of the wells.
const reach = 140

pub fn Plate.position(self, pan: Area) -> Point { Point { x: pan.middle().x + @offset, y: -reach } }

// Whether any path from `pan` to the plate goes over `other`. Touching its edge doesn't count.
pub fn passes_over(pan: Area, plate: Point, other: Area) -> Bool {
  is_within_bounds = other.front < pan.back
    and other.left < max(pan.right, plate.x)
    and other.right > min(pan.left, plate.x)
  is_within_bounds and starts_before_end(pan, other, plate) and starts_before_end(other, pan, plate)
}

// As seen from the plate, whether some of `a` is to the left of some of `b`. It compares the
// bearings of their corners, multiplied out so that nothing is rounded.
fn starts_before_end(a: Area, b: Area, plate: Point) -> Bool {
  (start, end) = (a.left - plate.x, b.right - plate.x)
  to_start = (if start < 0 { a.front } else { a.back }) - plate.y
  to_end = (if end > 0 { b.front } else { b.back }) - plate.y
  start * to_end < end * to_start
}

// One moment of one spoonful. It was lifted at `from`, will land `aside` to the right of the
// plate's middle, and has `to_go / whole` of its way left. A millimeter is `scale` of its units, so
// a path can start and end between the millimeters.
pub data Spoonful { from: Point, aside: Int, to_go: Int, whole: Int, scale: Int }
  where 0 < to_go <= whole and scale > 0

pub spec fn Spoonful.is_from(self, pan: Area) -> Bool {
  pan.left * @scale <= @from.x <= pan.right * @scale
    and pan.front * @scale <= @from.y <= pan.back * @scale
}

// Students put food anywhere within 10 cm of the middle.
pub spec fn Spoonful.lands_on_plate(self) -> Bool { @aside.abs() <= 100 * @scale }

pub spec fn Spoonful.is_over(self, plate: Point, other: Area) -> Bool {
  x = (@from.x - plate.x * @scale) * @to_go + @aside * (@whole - @to_go)
  y = (@from.y - plate.y * @scale) * @to_go
  unit = @whole * @scale
  (other.left - plate.x) * unit < x < (other.right - plate.x) * unit
    and (other.front - plate.y) * unit < y < (other.back - plate.y) * unit
}

pub proof fn no_path_is_missed(spoonful: Spoonful, pan: Area, plate: Point, other: Area) {
  require plate.y < pan.front and plate.y < other.front
  require spoonful.is_from(pan) and spoonful.lands_on_plate() and spoonful.is_over(plate, other)
  claim passes_over(pan, plate, other)

  Spoonful { from, aside, to_go, whole, scale } = spoonful
  x = (from.x - plate.x * scale) * to_go + aside * (whole - to_go)
  y = (from.y - plate.y * scale) * to_go
  share_a_bearing(pan, to_go * scale, other, whole * scale, plate, x, y)
  share_a_bearing(other, whole * scale, pan, to_go * scale, plate, x, y)
}

// The line from the plate toward (x, y) goes through both areas, each at its own scale.
proof fn share_a_bearing(
  a: Area,
  a_scale: Int,
  b: Area,
  b_scale: Int,
  plate: Point,
  x: Int,
  y: Int,
) {
  spec start = a.left - plate.x
  spec end = b.right - plate.x

  require a_scale > 0 and b_scale > 0 and plate.y < a.front and plate.y < b.front
  require (a.front - plate.y) * a_scale <= y <= (a.back - plate.y) * a_scale
  require (b.front - plate.y) * b_scale <= y <= (b.back - plate.y) * b_scale
  require start * a_scale <= x <= end * b_scale and start * a_scale < end * b_scale

  claim starts_before_end(a, b, plate)
}
