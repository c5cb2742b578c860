// The standard steam-table pans. A well takes one full pan, 12 inches across and 20 from front to
// back, and every smaller size is a whole number of sixths of that each way.
import json { Json }

// A well is this many cells across, and as many from front to back.
pub const cells = 6

// The volumes are typical ones, in tenths of a quart, for each Depth in order.
pub table PanSize | label: Str   | mark: Str | columns: Int | rows: Int | volumes: [Int; 3] {
  full            | "Full"       | "1/1"     | 6            | 6         | [83, 140, 210]
  two_thirds      | "Two-thirds" | "2/3"     | 6            | 4         | [56, 93, 140]
  half            | "Half"       | "1/2"     | 6            | 3         | [43, 67, 100]
  half_long       | "Half-long"  | "1/2L"    | 3            | 6         | [37, 57, 82]
  third           | "Third"      | "1/3"     | 6            | 2         | [26, 41, 61]
  quarter         | "Quarter"    | "1/4"     | 3            | 3         | [18, 30, 45]
  sixth           | "Sixth"      | "1/6"     | 3            | 2         | [12, 18, 27]
  ninth           | "Ninth"      | "1/9"     | 2            | 2         | [6, 11, 15]
}

// Two pans of the half size take up exactly this one's place. No size is half of a quarter or less.
pub table half_of(size: PanSize) -> PanSize? {
  :full               => :half
  :two_thirds         => :third
  :half or :half_long => :quarter
  :third              => :sixth
  else                => none
}

pub fn PanSize.can_be_halved(self) -> Bool { half_of(self) is not none }

// The sizes are listed from the largest down. A ninth, which is the last, stays a ninth.
pub fn PanSize.next_smaller(self) -> PanSize { PanSize.all.get(Int(self) + 1) else self }

expect [PanSize.quarter, :sixth, :ninth].map(size => size.next_smaller())
  == [:sixth, :ninth, :ninth]

pub table Depth | label: Str | millimeters: Int {
  shallow       | "2½ in"    | 65
  medium        | "4 in"     | 100
  deep          | "6 in"     | 150
}

pub PanSize is Json
pub Depth is Json

// A portion in fluid ounces. The smallest pan holds one of the largest.
pub type Ounces = Int where 1 <= it <= 16, "A portion is 1 to 16 fluid ounces."

pub const ounces_per_quart = 32

// Nobody can carry a pan that's filled to the brim.
const percent_filled = 90

// Returns how many whole portions a freshly filled pan holds.
pub fn portions_in(size: PanSize, depth: Depth, portion: Ounces) -> Int {
  claim result >= 1

  size.volumes[Int(depth)] * ounces_per_quart * percent_filled / (10 * 100 * portion)
}

expect portions_in(:full, :medium, 6) == 67  // 14 quarts is 448 ounces, and 90% of that is 403.
expect portions_in(:third, :deep, 4) == 43
expect portions_in(:ninth, :shallow, 16) == 1
