import ./fixtures { counter_of, rice, satay, tofu, well_of }

fn serving(dish: Dish) -> Counter { counter_of([well_of([(dish, :full)])]) }

test "a counter with an out-of-date copy of a dish gets the menu's" {
  stale = serving(Dish { ..satay, allergens: [] })
  var kitchen = Kitchen([satay], [stale, stale], Holding {})
  kitchen.set_counter(1, stale)
  kitchen.add_counter(stale)
  expect kitchen.counters == List.filled(3, serving(satay))
}

test "a dish can only be deleted if it's on no counter" {
  var kitchen = Kitchen([rice, satay, tofu], [serving(rice), serving(satay)], Holding {})
  for dish in [satay, tofu] { kitchen.delete_dish(dish.id) }

  expect kitchen.dishes == [rice, satay]
}
