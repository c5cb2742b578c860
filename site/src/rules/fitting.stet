// Chooses a layout for the pans that are to share a well. It keeps their sizes if any layout has
// them all, and then moves them as little as it can.
import ./layout { Layout, Slot, layouts }
import ./sizes { PanSize }

// When not every pan can have its way, the one with the least weight gives in.
pub table Priority | weight: Int {
  chosen           | 1000
  resident         | 3
  newcomer         | 1
}

pub data Wish { size: PanSize, near: Slot, priority: Priority }

// `seats` has the index of each wish's slot, and no two wishes share one.
pub type Seating { pub readonly layout: Layout, pub readonly seats: List<Size> }
  claim every seat in @seats { seat < @layout.slots.size }
  claim every later in 0..@seats.size {
    every earlier in 0..later { @seats[earlier] != @seats[later] }
  }

// Returns the seats that aren't the size that was wished for.
pub fn Seating.resized(self, wishes: [Wish]) -> List<Size> {
  var resized = List<Size>()
  for index, seat in @seats {
    if @layout.slots[seat].size != wishes[index].size { resized.push(seat) }
  }

  resized
}

// Returns none if there are more wishes than any layout has slots.
pub fn fit(wishes: [Wish]) -> Seating? {
  claim if result is some(seating) { seating.seats.size == wishes.size }

  layouts.filter_map(layout => seat(wishes, layout)).min_by(seating => cost(wishes, seating))
}

// Earlier wishes choose first, but leave a slot alone if it's the very size of a later one.
fn seat(wishes: [Wish], layout: Layout) -> Seating? {
  claim if result is some(seating) { seating.seats.size == wishes.size }

  var seats = List<Size>()
  for index, wish in wishes {
    seats.push(try best_free_seat(layout.slots, seats, wish, wishes[index + 1..]))
  }

  Seating { layout, seats }
}

fn best_free_seat(slots: [Slot], taken: [Size], wish: Wish, waiting: [Wish]) -> Size? {
  claim if result is some(seat) { seat < slots.size and not taken.has(seat) }

  var free = List<Size>()
  for index, _ in slots {
    if not taken.has(index) { free.push(index) }
  }

  free.min_by(index => {
    slot = slots[index]
    supply = free.count(other => slots[other].size == slot.size)
    is_needed = slot.size != wish.size and waiting.count(other => other.size == slot.size) >= supply
    (is_needed, resizing(wish, slot), distance(wish.near, slot))
  })
}

// The parts are compared in order, so the last, which means fewer covers, only breaks ties.
fn cost(wishes: [Wish], seating: Seating) -> (Int, Int, Int) {
  var resized = 0, moved = 0
  for index, wish in wishes {
    slot = seating.layout.slots[seating.seats[index]]
    resized += wish.priority.weight * resizing(wish, slot)
    moved += wish.priority.weight * distance(wish.near, slot)
  }

  (resized, moved, seating.layout.slots.size)
}

// Any change of size costs as much as this many columns or rows, so that few pans change.
const cost_of_any_change = 4

fn resizing(wish: Wish, slot: Slot) -> Int {
  if wish.size == slot.size { return 0 }
  (wanted, given) = (wish.size, slot.size)

  // A half and a half-long are far apart in shape, but either can stand in for the other.
  if wanted.columns * wanted.rows == given.columns * given.rows { return cost_of_any_change }
  cost_of_any_change + (wanted.columns - given.columns).abs() + (wanted.rows - given.rows).abs()
}

// Returns how far apart two slots' middles are, in half cells.
fn distance(a: Slot, b: Slot) -> Int {
  across = a.column + a.end_column() - b.column - b.end_column()
  back = a.row + a.end_row() - b.row - b.end_row()
  across.abs() + back.abs()
}
