import ./layout { Slot, layouts }
import ./sizes { PanSize }

fn bars_under(wanted: [PanSize]) -> List<Bar>? {
  bars_for(try layouts.first_where(layout => layout.slots.map(slot => slot.size) == wanted))
}

expect bars_under([:full]) == some([])
expect bars_under([:half, :quarter, :quarter]) == some([:short(3)])
expect bars_under([:third, :sixth, :sixth, :third]) == some([:short(2), :short(4)])
expect bars_under([:half_long, :half_long]) == some([:long])
expect bars_under([:quarter, :sixth, :sixth, :quarter, :sixth]) == some([:long])

fn hangs(slot: Slot, bars: [Bar]) -> Bool {
  [Int(slot.row), slot.end_row()].all(row => row is 0 | 6 or bars.has(:short(row)))
    or [Int(slot.column), slot.end_column()].all(at => at is 0 | 6 or (at == 3 and bars.has(:long)))
}

fn runs_through(bar: Bar, slot: Slot) -> Bool {
  match bar {
    :short(row) => slot.row < row < slot.end_row()
    :long => slot.column < 3 < slot.end_column()
  }
}

test "in every layout, each slot hangs by two opposite edges, and no bar is in the way" {
  for layout in layouts {
    bars = bars_for(layout)
    expect bars.size == 1 or not bars.has(:long)
    for slot in layout.slots {
      expect hangs(slot, bars)
      expect not bars.any(bar => runs_through(bar, slot))
    }
  }
}
