import ./fixtures { counter_of, rice, satay, tofu, well_of }

fn serving(dish: Dish, id: Str) -> Counter {
  Counter { ..counter_of([well_of([(dish, :full)])]), id }
}

test "a counter with an out-of-date copy of a dish gets the menu's" {
  stale = Dish { ..satay, allergens: [] }
  var kitchen = Kitchen([satay], [serving(stale, "a"), serving(stale, "b")], Holding {})
  kitchen.set_counter(serving(stale, "b"))
  kitchen.add_counter(serving(stale, "c"))
  expect kitchen.counters == ["a", "b", "c"].map(id => serving(satay, id))
}

test "a dish can only be deleted if it's on no counter" {
  var kitchen = Kitchen([rice, satay, tofu], [serving(rice, "a"), serving(satay, "b")], Holding {})
  for dish in [satay, tofu] { kitchen.delete_dish(dish.id) }

  expect kitchen.dishes == [rice, satay]
}
