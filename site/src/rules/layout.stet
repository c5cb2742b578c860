// The ways to divide a well into standard sizes.
import json { Json }
import ./sizes { PanSize, cells, half_of }

pub type Cell = Int where 0 <= it < cells

// The space for one pan or cover. Columns count from the student's left, and rows from the front.
pub data Slot { size: PanSize, column: Cell, row: Cell }

pub fn Slot.end_column(self) -> Int { @column + @size.columns }
pub fn Slot.end_row(self) -> Int { @row + @size.rows }

pub fn Slot.covers(self, column: Int, row: Int) -> Bool {
  @column <= column < @end_column() and @row <= row < @end_row()
}

// Whether two slots of one size take up just this one's place, with the first at its front left.
pub spec fn Slot.is_halved_into(self, first: Slot, second: Slot) -> Bool {
  first.size == second.size and first.covers(@column, @row) and every row in 0..cells {
    every column in 0..cells {
      Int(first.covers(column, row)) + Int(second.covers(column, row)) == Int(@covers(column, row))
    }
  }
}

fn Slot.is_inside_well(self) -> Bool { @end_column() <= cells and @end_row() <= cells }

// Slots that fill a well exactly: none sticks out, and every cell is under just one.
pub type Layout { pub readonly slots: List<Slot> }
  claim every slot in @slots { slot.end_column() <= cells and slot.end_row() <= cells }
  claim every row in 0..cells {
    every column in 0..cells { @slots.count(slot => slot.covers(column, row)) == 1 }
  }

pub Layout is Json

pub fn Layout.undivided() -> Layout { Layout { slots: [Slot { size: :full, column: 0, row: 0 }] } }

// Cuts a slot in two. The front or left half keeps its index, and the other's is returned.
pub fn Layout.divide(edit self, index: Size) -> Size {
  require index < @slots.size and @slots[index].size.can_be_halved()
  claim index < result < @slots.size and @slots.size == old @slots.size + 1
  claim (old @slots[index]).is_halved_into(@slots[index], @slots[result])
  claim every other, slot in old @slots {
    other == index or @slots[other + Int(other >= result)] == slot
  }

  (first, second) = @slots[index].halves()
  ahead = @slots[index + 1..].count(it => (it.row, it.column) < (second.row, second.column))
  @slots[index] = first
  @slots.insert(index + 1 + ahead, second)
  index + 1 + ahead
}

fn Slot.halves(self) -> (Slot, Slot) {
  require @size.can_be_halved() and @is_inside_well()
  claim @is_halved_into(result.0, result.1)
    and result.0.is_inside_well()
    and result.1.is_inside_well()

  size = half_of(@size) else panic("it can't be halved")
  first = Slot { ..self, size }
  if first.size.rows == @size.rows {
    (first, Slot { ..first, column: first.end_column() })
  } else {
    (first, Slot { ..first, row: first.end_row() })
  }
}

// There are few enough layouts to find them all when the page is built. Each lists its slots from
// front to back, and then from left to right.
pub const layouts: List<Layout> = completions([])

// Returns every layout that begins with these slots, by trying each size in the first gap.
fn completions(slots: [Slot]) -> List<Layout> {
  if not slots.all(slot => slot.is_inside_well()) { return [] }
  for row in 0..cells {
    for column in 0..cells {
      layers = slots.count(slot => slot.covers(column, row))
      if layers > 1 { return [] }
      if layers == 0 {
        return PanSize.all.flat_map(size => completions(slots + [Slot { size, column, row }]))
      }
    }
  }

  [Layout { slots }]
}
