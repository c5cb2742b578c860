// A meal service: when it runs, and when its students come.
import json { Json }

pub const minutes_a_day = 1440

pub type MinuteOfDay = Int where 0 <= it < minutes_a_day
pub type Students = Int where 0 <= it <= 20_000, "Give a whole number from 0 to 20,000."
pub type HeadStart = Int where 0 <= it <= 60, "Give a whole number from 0 to 60."

// `crowds` says how busy each eighth of the service is, compared with the others.
pub table Rush | label: Str           | crowds: [u8; 8] {
  steady       | "Steady"             | [1, 1, 1, 1, 1, 1, 1, 1]
  early        | "Early rush"         | [8, 8, 5, 4, 3, 2, 1, 1]
  middle       | "Peak in the middle" | [2, 4, 7, 8, 5, 3, 2, 1]
  two_waves    | "Two class changes"  | [2, 8, 4, 2, 3, 8, 4, 1]
  late         | "Late rush"          | [1, 1, 2, 3, 4, 6, 8, 7]
}

pub data Service {
  opens: MinuteOfDay = 11 * 60,
  closes: MinuteOfDay = 14 * 60,
  students: Students = 300,
  rush: Rush = :steady,
  set_out_early: HeadStart = 0,  // The opening pans go out this many minutes before it opens.
}

pub Service is Json

// A service that doesn't close later in the day runs past midnight.
pub fn Service.length(self) -> Int {
  claim 1 <= result <= minutes_a_day
  claim (@opens + result) % minutes_a_day == @closes

  if @closes > @opens { @closes - @opens } else { @closes + minutes_a_day - @opens }
}

// `taken[m]` is how many portions have been taken from one slot, m minutes after opening. The last
// entry is for closing time.
pub type Demand { pub readonly taken: List<Int> }
  claim @taken.size >= 2 and @taken[0] == 0
  claim every later in 0..@taken.size {
    every earlier in 0..later { @taken[earlier] <= @taken[later] }
  }

pub fn Demand.closing(self) -> Int { @taken.size - 1 }
pub fn Demand.total(self) -> Int { @taken[@closing()] }

// A minute before opening is negative, and nobody has come by then.
pub fn Demand.taken_by(self, minute: Int) -> Int {
  claim result == if minute <= 0 { 0 } else { @taken[minute] }

  @taken[max(minute, 0)]
}

// The pans of one dish share its students equally.
pub fn Service.demand(self, percent: Size, pan_count: Size) -> Demand {
  require pan_count >= 1
  claim result.closing() == @length()
  claim result.total() == @students * percent / (100 * pan_count)

  length = @length()
  crowds = List.filled_by(length, minute => @rush.crowds[minute * @rush.crowds.size / length])
  whole = crowds.sum(crowd => Int(crowd)) * 100 * pan_count

  // The part of a portion that one minute leaves over is carried into the next.
  var taken: List<Int> = [0], carry: Size = 0
  for minute, crowd in crowds {
    invariant carry < whole
    invariant taken[minute] * whole + carry
      == @students * percent * crowds[..minute].sum(it => Int(it))

    due = carry + @students * percent * crowd
    taken.push(taken[minute] + due / whole)
    carry = due % whole
  }

  Demand { taken }
}

expect Service { opens: 22 * 60, closes: 60 }.length() == 180

test "demand follows the rush, and adds up to the dish's share of the students" {
  service = Service { opens: 0, closes: 80, students: 640, rush: :early }
  taken = service.demand(50, 1).taken
  expect (taken[5], taken[20], taken[30], taken[80]) == (40, 160, 210, 320)
  expect service.demand(50, 2).taken[80] == 160
}
