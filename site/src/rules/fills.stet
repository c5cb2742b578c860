// How much food goes in a pan.
import ./dish { BatchSize, Percent }

pub table FillRule | label: Str {
  full             | "Full"
  to_need          | "To need"
}

// `capacity` is the portions in a full pan, and `spare` is a percentage of that.
pub data Filling {
  capacity: Int,
  largest_batch: BatchSize? = none,
  rule: FillRule = :full,
  spare: Percent = 0,
} where capacity >= 1

// A pan is never split between batches, so it can't get more than the largest.
pub fn Filling.most(self) -> Int {
  claim 1 <= result <= @capacity
  claim if @largest_batch is some(largest) { result <= largest }
  claim result == @capacity or @largest_batch == result

  min(@capacity, @largest_batch else @capacity)
}

pub fn Filling.spare_portions(self) -> Int {
  claim 100 * (result - 1) < @spare * @capacity <= 100 * result

  (@spare * @capacity).ceil_div(100)
}

// `need` is what the slot has still to serve while this pan may be out.
pub fn Filling.fill_for(self, need: Int) -> Int {
  claim 1 <= result <= @most()
  claim if @rule == :full or (@spare == 100 and need >= 0) { result == @most() }

  match @rule {
    :full => @most()
    :to_need => (need + @spare_portions()).clamp(1, @most())
  }
}

test "a pan gets its need and the spare, as far as it holds that and one batch can make it" {
  filling = Filling { capacity: 58, rule: :to_need, spare: 10 }
  expect [0, 42, 52, 53].map(need => filling.fill_for(need)) == [6, 48, 58, 58]
  expect Filling { ..filling, largest_batch: 20 }.fill_for(15) == 20
  expect Filling { ..filling, largest_batch: 20 }.fill_for(13) == 19
  expect Filling { ..filling, spare: 0 }.fill_for(0) == 1
  expect Filling { ..filling, rule: :full }.fill_for(0) == 58
}
