// A kitchen as the browser keeps it. Anyone can edit that text, so its copies of a dish may differ.
// They're mended as it's read, since refusing it would cost the supervisor every counter.
import json { Json }
import ./counter { Counter }
import ./dish { Dish, Holding, has_unique_ids }
import ./identity { identified }
import ./kitchen { Kitchen }

pub data SavedKitchen { dishes: List<Dish>, counters: List<Counter>, holding: Holding = Holding {} }
  where not counters.is_empty()

pub SavedKitchen is Json

pub fn SavedKitchen.new(kitchen: Kitchen) -> SavedKitchen {
  SavedKitchen { dishes: kitchen.dishes, counters: kitchen.counters, holding: kitchen.holding }
}

pub fn SavedKitchen.with_ids(self) -> SavedKitchen {
  SavedKitchen { ..self, counters: identified(@counters) }
}

// The menu overrules the pans, and a dish that's only in a pan goes back on the menu.
pub fn SavedKitchen.kitchen(self) -> Kitchen {
  claim if has_unique_ids(@dishes) {
    every dish in @dishes { result.dishes.has(dish) }
  }

  claim result.holding == @holding

  Kitchen(first_of_each_id(@menu_and_pan_dishes()), identified(@counters), @holding)
}

// The page works on what it reads back, so every change passes through this.
pub proof fn saving_changes_nothing(kitchen: Kitchen) {
  claim SavedKitchen(kitchen).kitchen() == kitchen
}

fn first_of_each_id(dishes: [Dish]) -> List<Dish> {
  claim has_unique_ids(result)
  claim every index, dish in dishes {
    result.has(dish) or any earlier in 0..index { dishes[earlier].id == dish.id }
  }

  // A menu is left as it is, if all that follows it is copies of its dishes.
  claim every size in 0..=dishes.size {
    if has_unique_ids(dishes[..size]) and (every dish in dishes { dishes[..size].has(dish) }) {
      result == dishes[..size]
    }
  }

  var firsts = List<Dish>()
  for index, dish in dishes {
    if not dishes[..index].any(other => other.id == dish.id) { firsts.push(dish) }
  }

  firsts
}

// Names the dishes that `kitchen` has to mend.
pub fn SavedKitchen.mismatches(self) -> List<Text> {
  odd = @menu_and_pan_dishes().filter(dish => @dishes.first_where(it => it.id == dish.id) != dish)
  Set.of(odd.map(dish => "{dish.name}")).map(name => name)
}

// The menu's dishes come first, and then the dish in each pan.
fn SavedKitchen.menu_and_pan_dishes(self) -> List<Dish> {
  claim result.size >= @dishes.size and result[..@dishes.size] == @dishes
  claim if (every counter in @counters { counter.follows(@dishes) }) {
    every dish in result { @dishes.has(dish) }
  }

  @dishes + @counters.flat_map(counter => counter.pans().map(placed => placed.pan.dish))
}
