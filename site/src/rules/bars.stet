// The support bars that a layout needs. A pan or a cover hangs by two opposite edges, each of which
// has to rest on the well's rim or on a bar. A bar spans the well, and bars can't cross.
import ./layout { Layout }

// A short bar runs across the well, in front of a row. A long one runs down its middle.
pub type Bar = short(row: Int) | long

pub fn bars_for(layout: Layout) -> List<Bar> {
  if layout.slots.size == 1 { return [] }

  seams = layout.slots.filter(slot => slot.column == 0 and slot.row > 0).map(slot => Int(slot.row))
  is_blocked = layout.slots.any(slot => seams.any(seam => slot.row < seam < slot.end_row()))
  if seams.is_empty() or is_blocked { [:long] } else { seams.map(seam => Bar.short(seam)) }
}
