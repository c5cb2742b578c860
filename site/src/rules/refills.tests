import ./dish { Percent }
import ./fills { FillRule }
import ./service { Rush, Service }

// One portion a minute, for 100 minutes.
fn steady() -> Demand {
  Service { opens: 0, closes: 100, students: 100 }.demand(100, 1)
}

fn full(capacity: Int) -> Filling { Filling { capacity } }

fn outline(loads: [Load]) -> List<(Int, Int, Ending)> {
  loads.map(load => (load.until, load.served, load.ending))
}

expect outline(schedule(steady(), full(40), 60, early: 0))
  == [(40, 40, :emptied), (80, 40, :emptied), (100, 20, :closed)]

test "a pan that empties just at the limit is in time, and one with a portion left isn't" {
  expect not times_out(schedule(steady(), full(60), 60, early: 0))
  expect outline(schedule(steady(), full(61), 60, early: 0))
    == [(60, 60, :timed_out), (100, 40, :closed)]
}

test "a pan that reaches the limit just at closing is in time" {
  expect outline(schedule(steady(), full(500), 100, early: 0)) == [(100, 100, :closed)]
  expect times_out(schedule(steady(), full(500), 99, early: 0))
}

test "a pan that runs out in the last minute is refilled, unless everyone has been served" {
  double = Service { opens: 0, closes: 100, students: 200 }.demand(100, 1)
  expect outline(schedule(double, full(199), 120, early: 0))
    == [(100, 199, :emptied), (100, 1, :closed)]
  expect outline(schedule(double, full(200), 120, early: 0)) == [(100, 200, :emptied)]
}

test "a dish that nobody takes goes out at opening, and is discarded once" {
  nobody = Service { opens: 0, closes: 100 }.demand(0, 1)
  expect outline(schedule(nobody, full(9), 45, early: 0)) == [(45, 0, :timed_out)]
}

test "a refill that will serve none goes out if a student is still to come" {
  one = Service { opens: 0, closes: 100, students: 1 }.demand(100, 1)
  expect outline(schedule(one, full(9), 45, early: 0))
    == [(45, 0, :timed_out), (90, 0, :timed_out), (100, 1, :closed)]
}

test "a pan that was eaten to the bottom doesn't outstay, however long it then stands" {
  // The only portion is taken after 31 minutes, of 80.
  one = Service { opens: 0, closes: 80, students: 3, rush: :early }.demand(50, 1)
  expect outline(schedule(one, full(1), 35, early: 0)) == [(31, 1, :emptied)]
}

test "a refill that comes after the rush can outstay, though the first pan didn't" {
  rush = Service { opens: 0, closes: 80, students: 320, rush: :early }.demand(100, 1)
  expect outline(schedule(rush, full(160), 30, early: 0))
    == [(20, 160, :emptied), (50, 120, :timed_out), (80, 40, :closed)]
}

test "a pan that's set out early empties no sooner, and its holding time is up sooner" {
  loads = schedule(steady(), full(40), 60, early: 20)
  expect loads.map(load => (load.from, load.minutes())) == [(-20, 40), (40, 40), (80, 20)]
  expect not times_out(loads)
  expect outline(schedule(steady(), full(40), 60, early: 21))
    == [(39, 39, :timed_out), (79, 40, :emptied), (100, 21, :closed)]
}

test "a pan whose holding time is up by opening serves nobody, and is refilled" {
  loads = schedule(steady(), full(40), 30, early: 60)
  expect outline(loads)[..3] == [(-30, 0, :timed_out), (0, 0, :timed_out), (30, 30, :timed_out)]
  expect loads[..3].map(load => load.minutes()) == [0, 0, 30]
  nobody = Service { opens: 0, closes: 100 }.demand(0, 1)
  expect outline(schedule(nobody, full(9), 45, early: 60)) == [(-15, 0, :timed_out)]
}

test "a pan that's set out early needs only what's taken by its own holding time" {
  filling = Filling { capacity: 95, rule: :to_need }
  expect schedule(steady(), filling, 60, early: 20).map(load => load.fill) == [40, 60]
  expect schedule(steady(), filling, 60, early: 60).map(load => load.fill) == [1, 60, 40]
}

test "a pan times out just when watching the counter would find stale food" (
  rush: Rush,
  students: u8,
  size: u8,
  minutes: u8,
  lead: u8,
) {
  (portions, limit, early) = (Int(size) + 1, Int(minutes) + 1, lead % 61)
  demand = Service { students, rush }.demand(70, 1)
  var age = Int(early), is_stale = early >= limit
  for minute in 1..demand.closing() {
    is_new_pan = demand.taken[minute] / portions != demand.taken[minute - 1] / portions
    if is_new_pan and demand.taken[minute] / portions * portions == demand.total() { break }
    age = if is_new_pan { 0 } else { age + 1 }
    if age >= limit { is_stale = true }
  }

  expect times_out(schedule(demand, full(portions), limit, early: early)) == is_stale
}

test "whatever the crowd, the last refill serves somebody" (
  rush: Rush,
  students: u8,
  size: u8,
  minutes: u8,
) {
  demand = Service { students, rush }.demand(70, 1)
  loads = schedule(demand, full(size % 20 + 1), Int(minutes) + 1, early: 0)
  expect loads.size == 1 or loads[loads.size - 1].served > 0
}

test "a pan that's filled to need gets what's taken by its holding time, or by closing" {
  filling = Filling { capacity: 95, rule: :to_need }
  expect schedule(steady(), filling, 60, early: 0).map(load => (load.fill, load.until, load.ending))
    == [(60, 60, :emptied), (40, 100, :emptied)]
  expect schedule(steady(), Filling { ..filling, spare: 10 }, 60, early: 0)
      .map(load => (load.fill, load.until, load.ending))
    == [(70, 60, :timed_out), (50, 100, :closed)]
}

// The model has a queue with the minute that each student comes, and serves them one at a time.
test "the pans go out as they would for a queue of students" (
  rush: Rush,
  students: u8,
  size: u8,
  minutes: u8,
  rule: FillRule,
  spare: Percent,
  batch: u8?,
  lead: u8,
) {
  (capacity, limit, largest_batch) =
    (Int(size % 60) + 1, Int(minutes) + 1, batch.map(it => Int(it) + 1))
  demand = Service { students, rush }.demand(100, 1)
  early = lead % 61
  var queue = List<Int>(), expected = List<(Int, Int, Int)>(), now = -Int(early)
  for minute in 1..=180 { queue.grow_by(demand.taken[minute] - queue.size, minute) }

  while expected.is_empty() or not queue.is_empty() {
    (from, need) = (now, queue.count(comes => comes <= now + limit))
    var fill = if rule == :full { capacity } else { need + (capacity * spare + 99) / 100 }
    fill = min(min(max(fill, 1), capacity), largest_batch else 9999)
    var left = fill
    while left > 0 and queue.first() is some(comes) and comes <= from + limit {
      (now, left) = (queue.remove(0), left - 1)
    }

    if left > 0 { now = from + limit }
    expected.push((from, fill, fill - left))
  }

  loads = schedule(demand, Filling { capacity, largest_batch, rule, spare }, limit, early: early)
  expect loads.map(load => (load.from, load.fill, load.served)) == expected
}
