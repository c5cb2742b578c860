// How much food goes in a pan.
import ./dish { BatchSize }

// `capacity` is the portions in a full pan.
pub data Filling { capacity: Int, largest_batch: BatchSize? = none } where capacity >= 1

// A pan is never split between batches, so it can't get more than the largest.
pub fn Filling.most(self) -> Int {
  claim 1 <= result <= @capacity
  claim if @largest_batch is some(largest) { result <= largest }
  claim result == @capacity or @largest_batch == result

  min(@capacity, @largest_batch else @capacity)
}
