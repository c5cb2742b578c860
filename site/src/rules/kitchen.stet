// The menu, the counters and the holding times.
import ./counter { Counter }
import ./dish { Dish, Heat, Holding, has_unique_ids }
import ./identity { has_own_ids }

pub type Kitchen {
  pub readonly dishes: List<Dish>,
  pub readonly counters: List<Counter>,
  pub holding: Holding,
} where not counters.is_empty()
  // Each pan has its own copy of its dish, which the flags go by. It never differs from the menu's.
  claim has_unique_ids(@dishes)
  claim every counter in @counters { counter.follows(@dishes) }
  claim has_own_ids(@counters)

pub fn Kitchen.new(dishes: [Dish], take counters: List<Counter>, holding: Holding) -> Kitchen {
  require not counters.is_empty()
  proved require has_unique_ids(dishes) and has_own_ids(counters)
  claim result.dishes == dishes and result.holding == holding
  claim if (every counter in old counters { counter.follows(dishes) }) {
    result.counters == old counters
  }

  for edit counter in counters { counter.follow_menu(dishes) }

  Kitchen { dishes, counters, holding }
}

pub fn Kitchen.menu(self, heat: Heat) -> List<Dish> {
  @dishes.filter(dish => dish.heat == heat).sorted_by(dish => dish.name.lower_ascii())
}

pub fn Kitchen.unused_id(self) -> Int {
  claim every dish in @dishes { dish.id != result }

  (@dishes.map(dish => dish.id).max() else 0) + 1
}

pub fn Kitchen.counters_serving(self, id: Int) -> List<Text> {
  @counters.filter(counter => counter.serves(id)).map(counter => "{counter.name}")
}

// Adds a dish, or replaces the one with its id.
pub fn Kitchen.save_dish(edit self, dish: Dish) {
  claim @dishes.has(dish) and @holding == old @holding
  claim every other in old @dishes { other.id == dish.id or @dishes.has(other) }

  // No pan on any counter goes on with the old list of allergens.
  claim every counter in @counters {
    every well in counter.wells {
      every entry in well.pans {
        if entry is some(pan) and pan.dish.id == dish.id { pan.dish == dish }
      }
    }
  }

  claim @counters.size == old @counters.size
  claim every index, counter in old @counters { @counters[index].keeps_pans_of(counter, @dishes) }

  match @dishes.find_where(other => other.id == dish.id) {
    some(index) => @dishes[index] = dish
    none => @dishes.push(dish)
  }

  for edit counter in @counters { counter.follow_menu(@dishes) }
}

// A dish stays on the menu for as long as it's on a counter.
pub fn Kitchen.delete_dish(edit self, id: Int) {
  claim @counters == old @counters and @holding == old @holding
  claim every dish in old @dishes { dish.id == id or @dishes.has(dish) }

  if not @counters.any(counter => counter.serves(id)) { @dishes.retain(dish => dish.id != id) }
}

pub fn Kitchen.find_counter(self, id: Str) -> Size? {
  claim if result is some(index) {
    index < @counters.size and @counters[index].id == id
  } else {
    every counter in @counters { counter.id != id }
  }

  @counters.find_where(counter => counter.id == id)
}

pub fn Kitchen.counter(self, id: Str) -> read Counter? { @counters[try @find_counter(id)] }

pub fn Kitchen.add_counter(edit self, take counter: Counter) {
  require not counter.id.is_empty() and @find_counter(counter.id) is none
  claim if (old counter).follows(@dishes) { @counters == old @counters + [old counter] }
  claim @dishes == old @dishes and @holding == old @holding

  counter.follow_menu(@dishes)
  @counters.push(counter)
}

// Replaces the counter that has this one's id.
pub fn Kitchen.set_counter(edit self, take counter: Counter) {
  claim @counters.size == old @counters.size
  claim every index, before in old @counters {
    if before.id != old counter.id {
      @counters[index] == before
    } else if (old counter).follows(@dishes) {
      @counters[index] == old counter
    }
  }

  claim @dishes == old @dishes and @holding == old @holding

  index = @find_counter(counter.id) else panic("there's no such counter")
  counter.follow_menu(@dishes)
  @counters[index] = counter
}

pub fn Kitchen.remove_counter(edit self, id: Str) {
  require @counters.size > 1
  claim any index in 0..old @counters.size {
    (old @counters)[index].id == id
      and @counters == (old @counters)[..index] + (old @counters)[index + 1..]
  }

  claim @dishes == old @dishes and @holding == old @holding

  _ = @counters.remove(@find_counter(id) else panic("there's no such counter"))
}
