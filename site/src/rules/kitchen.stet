// Everything that's saved: the menu, the counters and the holding times.
import json { Json }
import ./counter { Counter }
import ./dish { Dish, Heat, Holding }

pub data Kitchen { dishes: List<Dish>, counters: List<Counter>, holding: Holding = Holding {} }
  where not counters.is_empty()

pub Kitchen is Json

pub fn Kitchen.menu(self, heat: Heat) -> List<Dish> {
  @dishes.filter(dish => dish.heat == heat).sorted_by(dish => dish.name.lower_ascii())
}

pub fn Kitchen.unused_id(self) -> Int {
  claim every dish in @dishes { dish.id != result }

  (@dishes.map(dish => dish.id).max() else 0) + 1
}

pub fn Kitchen.counters_serving(self, id: Int) -> List<Text> {
  serving = @counters.filter(counter => counter.pans().any(placed => placed.pan.dish.id == id))
  serving.map(counter => "{counter.name}")
}

// Adds a dish, or replaces the one with its id.
pub fn Kitchen.save_dish(edit self, dish: Dish) {
  // No pan on any counter goes on with the old list of allergens.
  claim every counter in @counters {
    every well in counter.wells { well.is_up_to_date(dish) }
  }

  match @dishes.find_where(other => other.id == dish.id) {
    some(index) => @dishes[index] = dish
    none => @dishes.push(dish)
  }

  for edit counter in @counters { counter.update_dish(dish) }
}

// A dish stays on the menu for as long as it's on a counter.
pub fn Kitchen.delete_dish(edit self, id: Int) {
  if @counters_serving(id).is_empty() { @dishes.retain(dish => dish.id != id) }
}
