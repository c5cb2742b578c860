// Everything that's saved: the menu, the counters and the holding times.
import json { Json }
import ./counter { Counter }
import ./dish { Dish, Holding }

pub data Kitchen { dishes: List<Dish>, counters: List<Counter>, holding: Holding = Holding {} }
  where not counters.is_empty()

pub Kitchen is Json
