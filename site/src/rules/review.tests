import ./chores { pull_list, refills }
import ./dish { Dish, Percent }
import ./fills { FillRule }
import ./fixtures { counter_of, rice, satay, tofu, well_of }
import ./service { HeadStart, Rush, Service }

// By default, 300 students come steadily for three hours, and take a portion every two minutes.
// A half pan that is 4 inches deep holds 6.7 quarts, and 90% of that is 48 portions of 4 ounces.
fn flags_of(counter: Counter, hot: Int = 180) -> List<Text> {
  review(counter, Holding { hot }).flags.map(flag => match flag {
    :allergen(drip) => "{drip.from.place.label()} over {drip.over.place.label()}: {drip.allergens().map(it => it.name).join(" ")}"
    :diet(drip) => "{drip.from.place.label()} over {drip.over.place.label()}: diet"
    :outstays(outlook) => "{outlook.placed.place.label()} outstays"
    :rushed(outlook) => "{outlook.placed.place.label()} rushed"
  })
}

fn halves(front: Dish, back: Dish) -> Counter {
  counter_of([well_of([(front, :half), (back, :half)])])
}

test "only the allergens that the dish below lacks are flagged" {
  expect flags_of(halves(rice, satay)) == ["1B over 1A: peanut soy"]
  expect flags_of(halves(tofu, satay)) == ["1B over 1A: peanut"]
  expect flags_of(halves(satay, tofu)) == []
}

test "meat over a vegan dish is advice, and the reverse is nothing" {
  ham = Dish { id: 9, name: "Ham", heat: :hot, diet: :meat }
  expect flags_of(halves(rice, ham)) == ["1B over 1A: diet"]
  expect flags_of(halves(ham, rice)) == []
}

test "a half pan of 48 portions lasts 96 minutes, or until closing beside another of its dish" {
  expect flags_of(halves(tofu, rice), hot: 96) == []
  expect flags_of(halves(tofu, rice), hot: 95) == ["1A outstays", "1B outstays"]
  expect flags_of(halves(rice, rice), hot: 180) == []
  expect flags_of(halves(rice, rice), hot: 179) == ["1A outstays", "1B outstays"]
}

test "a pan that empties too fast for a runner needs a deeper one" {
  counter = Counter { ..halves(tofu, rice), service: Service { students: 4500 } }
  expect flags_of(counter) == ["1A rushed", "1B rushed"]
  expect review(counter, Holding {}).outlooks[0].best_depth() == :deep
}

// The pans hold 30, 48 and 72, and 30 portions are taken in the hour. Only the smallest has no room
// for a spare.
test "a depth is suggested by what its own pans would be filled with" {
  counter = Counter { ..halves(tofu, rice), fill_rule: :to_need }
  expect review(counter, Holding { hot: 60 }).outlooks[0].best_depth() == :shallow
  expect review(Counter { ..counter, spare: 0 }, Holding { hot: 60 }).outlooks[0].best_depth()
    == :deep
}

// A pan holds 48, and the rush comes at the end.
test "a last pan that empties fast only counts if it's full" {
  late = Service { opens: 0, closes: 24, students: 96, rush: :late }
  for (largest_batch, students, is_rushed) in [(48, 96, true), (47, 94, false)] {
    dish = Dish { ..rice, popularity: 100, largest_batch }
    counter = Counter { ..halves(dish, tofu), service: Service { ..late, students } }
    outlook = review(counter, Holding {}).outlooks[0]
    expect outlook.loads.map(load => load.minutes() < 8) == [false, true]
    expect outlook.last_load().ending == :emptied and outlook.is_rushed() == is_rushed
  }
}

test "a shallower pan is suggested only if it would be in time" {
  expect review(halves(tofu, rice), Holding { hot: 60 }).outlooks[0].best_depth() == :shallow
  expect review(halves(tofu, rice), Holding { hot: 59 }).outlooks[0].best_depth() is none
}

test "the minutes before opening count toward a flag, and against a suggested depth" {
  counter = Counter { ..halves(tofu, rice), service: Service { set_out_early: 20 } }
  expect flags_of(counter, hot: 116) == []
  expect flags_of(counter, hot: 115) == ["1A outstays", "1B outstays"]
  expect review(counter, Holding { hot: 80 }).outlooks[0].best_depth() == :shallow
  expect review(counter, Holding { hot: 79 }).outlooks[0].best_depth() is none
}

// The opening pan of 48 is gone in 6 minutes, and the refill lasts.
test "an opening pan empties too fast however early it's set out" (set_out_early: HeadStart) {
  service = Service { opens: 0, closes: 24, students: 96, rush: :early, set_out_early }
  counter = Counter { ..halves(Dish { ..rice, popularity: 100 }, tofu), service }
  outlook = review(counter, Holding {}).outlooks[0]
  expect outlook.rushed_load()?.minutes() == 6 and outlook.fastest() == 6
}

test "a pan's level falls, and is full again at the refill" {
  outlook = review(halves(tofu, rice), Holding {}).outlooks[0]
  expect [0, 20, 95, 96, 180].map(minute => outlook.left_at(minute)) == [48, 38, 1, 48, 6]
}

test "a pan's level is never above full, and only reaches nothing once everyone is served" (
  service: Service,
) {
  outlook = review(Counter { ..halves(tofu, rice), service }, Holding {}).outlooks[0]
  for minute in 0..=service.length() {
    is_wanted = minute == 0 or outlook.demand.taken[minute] < outlook.served()
    expect Int(is_wanted) <= outlook.left_at(minute) <= outlook.filling.capacity
  }
}

// The runner has only the refill list, and the students take what they find.
test "a runner who follows the list serves everyone in time, and sees what the page shows" (
  rush: Rush,
  students: u8,
  ounces: u8,
  minutes: u8,
  batch: u8?,
  fill_rule: FillRule,
  spare: Percent,
  set_out_early: HeadStart,
) {
  dish = Dish { ..rice, portion: ounces % 16 + 1, largest_batch: batch.map(it => Int(it) + 1) }
  service = Service { students, rush, set_out_early }
  counter = Counter { ..halves(dish, tofu), service, fill_rule, spare }
  limit = Int(minutes) + 5
  outlook = review(counter, Holding { hot: limit }).outlooks[0]
  (list, taken) = (refills([outlook]), outlook.demand.taken)
  var left = outlook.loads[0].fill, put_out = -Int(set_out_early), pans = 1
  for minute in -set_out_early..taken.size {
    if minute > 0 { left -= taken[minute] - taken[minute - 1] }
    is_anyone_to_come = taken[max(minute, 0)] < outlook.served()
    for refill in list.filter(it => it.minute == minute) {
      expect refill.discarded == max(left, 0)
      left -= refill.discarded
      expect (refill.serves is not none) == (left < 0 or is_anyone_to_come)
      expect (refill.fill is none) == (refill.serves is none)
      if refill.fill is some(fill) { (left, put_out, pans) = (left + fill, minute, pans + 1) }
    }

    if minute >= 0 { expect left == outlook.left_at(minute) }
    expect left == 0 or minute - put_out < limit or minute == taken.size - 1
  }

  expect pull_list(counter, [outlook])[0].for_refills == pans - 1
  expect outlook.outstays() == list.any(refill => refill.discarded > 0)
}
