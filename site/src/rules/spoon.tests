import ./layout { Cell, Slot }
import ./measures { slot_area }
import ./sizes { PanSize }

fn pan(size: PanSize, column: Cell, row: Cell, well: Int = 0) -> Area {
  slot_area(well, Slot { size, column, row })
}

fn crosses(from: Area, over: Area, plate: Plate = :ahead) -> Bool {
  passes_over(from, plate.position(from), over)
}

test "a spoon passes over the pan in front, and not the one behind or beside" {
  expect crosses(pan(:half, 0, 3), pan(:half, 0, 0))
  expect not crosses(pan(:half, 0, 0), pan(:half, 0, 3))
  expect not crosses(pan(:half_long, 0, 0), pan(:half_long, 3, 0))
  expect not crosses(pan(:quarter, 0, 3), pan(:quarter, 3, 0))
}

test "a wide pan's spoon can pass over each of the small pans in front" {
  expect crosses(pan(:third, 0, 4), pan(:ninth, each(0, 2, 4), 0))
}

test "a plate that's held to one side takes the spoon over that side alone" {
  expect crosses(pan(:half_long, 0, 0), pan(:half_long, 3, 0), plate: :right)
  expect not crosses(pan(:half_long, 0, 0), pan(:half_long, 3, 0), plate: :left)
}

test "a spoon can reach the next well, but one from a full pan clears its corner" {
  next = pan(:full, 0, 0, well: 1)
  expect crosses(pan(:sixth, 3, 4), next, plate: :right)
  expect not crosses(pan(:full, 0, 0), next, plate: :right)
}

test "a slanting path can miss a pan that's straight in front" {
  // The fan's left edge runs from (0, 352) to (254, -140), and is at x = 91 when y = 176.
  back = pan(:ninth, 0, 4)
  expect crosses(back, Area { left: 0, right: 92, front: 0, back: 176 }, plate: :right)
  expect not crosses(back, Area { left: 0, right: 90, front: 0, back: 176 }, plate: :right)
}
