// Where things are on a counter, in millimeters. x runs to the student's right, from the first
// well. y runs away from the student, from the wells' front edge.
import ./layout { Slot }
import ./sizes { cells }

const cell_width = 54
const cell_length = 88
const between_wells = 40

pub const well_width = cells * cell_width
pub const well_length = cells * cell_length

pub data Point { x: Int, y: Int }
pub data Area { left: Int, right: Int, front: Int, back: Int }

pub fn Area.middle(self) -> Point { Point { x: (@left + @right) / 2, y: (@front + @back) / 2 } }

pub fn Area.has(self, point: Point) -> Bool {
  @left <= point.x < @right and @front <= point.y < @back
}

pub fn slot_area(well: Int, slot: Slot) -> Area {
  left = well * (well_width + between_wells)
  Area {
    left: left + slot.column * cell_width,
    right: left + slot.end_column() * cell_width,
    front: slot.row * cell_length,
    back: slot.end_row() * cell_length,
  }
}

expect slot_area(1, Slot { size: :sixth, column: 3, row: 2 })
  == Area { left: 526, right: 688, front: 176, back: 352 }
