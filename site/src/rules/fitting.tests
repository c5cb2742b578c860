import ./layout { Cell }

fn wish(size: PanSize, row: Cell = 0, priority: Priority = :resident) -> Wish {
  Wish { size, near: Slot { size, column: 0, row }, priority }
}

fn slots_for(wishes: [Wish]) -> List<Slot> {
  seating = fit(wishes) else panic("they don't fit")
  seating.seats.map(seat => seating.layout.slots[seat])
}

fn sizes_for(wishes: [Wish]) -> List<PanSize> { slots_for(wishes).map(slot => slot.size) }

test "an empty well gets one full cover, and a third pan gets one of two-thirds" {
  expect fit([])?.layout == Layout.undivided()
  seating = fit([wish(:third)]) else panic("it doesn't fit")
  expect seating.layout.slots.map(slot => slot.size) == [:third, :two_thirds]
}

test "pans that already fit stay as they are, whichever one is taken out" {
  for layout in layouts {
    for gone in layout.slots {
      kept = layout.slots.filter(slot => slot != gone)
      wishes = kept.map(slot => Wish { size: slot.size, near: slot, priority: :resident })
      expect slots_for(wishes) == kept
    }
  }
}

test "a newcomer takes the size that's left" {
  expect sizes_for([wish(:half), wish(:third, row: 4, priority: :newcomer)]) == [:half, :half]
}

test "a chosen size is kept, and its neighbor gives way" {
  expect sizes_for([wish(:third, priority: :chosen), wish(:half, row: 3)]) == [:third, :two_thirds]
}

test "nine pans become ninths, and ten don't fit" {
  expect sizes_for(List.filled(9, wish(:half))) == List.filled(9, PanSize.ninth)
  expect fit(List.filled(10, wish(:ninth))) is none
}
