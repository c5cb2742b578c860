// Everything that's saved: the menu, the counters and the holding times.
import json { Json }
import ./counter { Counter }
import ./dish { Dish, Heat, Holding }

pub data Kitchen { dishes: List<Dish>, counters: List<Counter>, holding: Holding = Holding {} }
  where not counters.is_empty()

pub Kitchen is Json

pub fn Kitchen.menu(self, heat: Heat) -> List<Dish> {
  @dishes.filter(dish => dish.heat == heat).sorted_by(dish => dish.name.lower_ascii())
}
