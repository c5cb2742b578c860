import ./layout { Cell, Slot, layouts }
import ./measures { slot_area }
import ./sizes { PanSize }

fn pan(size: PanSize, column: Cell, row: Cell, well: Int = 0) -> Area {
  slot_area(well, Slot { size, column, row })
}

fn crosses(from: Area, over: Area, plate: Plate = :ahead) -> Bool {
  passes_over(from, plate.position(from), over)
}

test "a spoon passes over the pans in front and beside, and not the one behind" {
  expect crosses(pan(:half, 0, 3), pan(:half, 0, 0))
  expect not crosses(pan(:half, 0, 0), pan(:half, 0, 3))
  expect crosses(pan(:half_long, 0, 0), pan(:half_long, 3, 0))
  expect crosses(pan(:quarter, 0, 3), pan(:quarter, 3, 0))
}

test "a path that only touches a pan's edge doesn't count" {
  back = Area { left: 0, right: 200, front: 100, back: 200 }
  for (left, is_crossed) in [(-100, false), (-99, true), (199, true), (200, false)] {
    expect crosses(back, Area { left, right: left + 100, front: 0, back: 100 }) == is_crossed
  }
}

test "a wide pan's spoon can pass over each of the small pans in front" {
  expect crosses(pan(:third, 0, 4), pan(:ninth, each(0, 2, 4), 0))
}

test "a plate that's held to one side takes the spoon over that side alone" {
  expect crosses(pan(:half_long, 0, 0), pan(:half_long, 3, 0), plate: :right)
  expect not crosses(pan(:half_long, 0, 0), pan(:half_long, 3, 0), plate: :left)
}

test "a spoon can reach the next well, but clears its corner if the plate is in line" {
  next = pan(:full, 0, 0, well: 1)
  expect crosses(pan(:sixth, 3, 4), next, plate: :right)
  expect crosses(pan(:full, 0, 0), next, plate: :right)

  // The fan's right edge runs from (324, 528) to (370, -140), and the next well starts at x = 364.
  expect not crosses(pan(:ninth, 4, 4), next)
}

test "a slanting path can miss a pan that's straight in front" {
  // The fan's left edge runs from (0, 352) to (154, -140), and is at x = 55.1 when y = 176.
  back = pan(:ninth, 0, 4)
  expect crosses(back, Area { left: 0, right: 56, front: 0, back: 176 }, plate: :right)
  expect not crosses(back, Area { left: 0, right: 55, front: 0, back: 176 }, plate: :right)
}

// Carries a spoon from each corner of the pan to each centimeter of a 20 cm line, and looks under
// it at every millimeter of the way.
fn is_seen_over(from: Area, middle: Point, over: Area) -> Bool {
  for (x, y) in [from.left, from.right].flat_map(x => [(x, from.front), (x, from.back)]) {
    for landing in middle.x - 100..=middle.x + 100 by 10 {
      for now in over.front..min(over.back, y) {
        whole = y - middle.y
        across = landing * whole + (x - landing) * (now - middle.y)
        if over.left * whole < across < over.right * whole { return true }
      }
    }
  }

  false
}

test "of any two pans that could share a counter, a spoon crosses just those it's seen over" {
  set_time_limit(2m)
  plate = Plate.all[each(0..Plate.all.size)]
  slots = Set.of(layouts.flat_map(layout => layout.slots))
  for slot in slots {
    from = slot_area(2, slot)
    sharing = layouts.filter(layout => layout.slots.has(slot)).flat_map(layout => layout.slots)
    var others = Set.of(sharing.filter(it => it != slot)).map(it => slot_area(2, it))
    for well in [0, 1, 3, 4] { others += slots.map(it => slot_area(well, it)) }

    for over in others {
      expect crosses(from, over, plate) == is_seen_over(from, plate.position(from), over)
    }
  }
}
