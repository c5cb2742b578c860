// What the kitchen knows about a dish.
import json { Json }
import ./sizes { Ounces }

pub table Heat | label: Str {
  hot          | "Hot"
  cold         | "Cold"
}

// These cover the lists of the United States, the European Union and Britain.
pub table Allergen | label: Str {
  milk             | "milk"
  egg              | "egg"
  gluten           | "wheat / gluten"
  soy              | "soy"
  peanut           | "peanut"
  tree_nut         | "tree nut"
  sesame           | "sesame"
  fish             | "fish"
  crustacean       | "crustacean"
  mollusk          | "mollusk"
  mustard          | "mustard"
  celery           | "celery"
  lupin            | "lupin"
  sulfite          | "sulfite"
}

// The strictest comes first.
pub table Diet | label: Str {
  vegan        | "Vegan"
  vegetarian   | "Vegetarian"
  meat         | "Meat or fish"
}

// A dish's color and texture only affect how it's drawn.
pub table Color | paint: Literal {
  white         | "#efe8d6"
  cream         | "#ecd9a2"
  yellow        | "#f2c23e"
  golden        | "#d99a3d"
  orange        | "#e0732a"
  red           | "#c93a28"
  pink          | "#e8907c"
  purple        | "#7a2a55"
  brown         | "#82492a"
  black         | "#40302f"
  green         | "#4a8f3a"
  lime          | "#a3c455"
}

pub type Texture = chunks | grains | beans | noodles | leaves | sticks | sauce

pub type Name = Text where not it.is_blank(), "Give it a name."
pub type Percent = Int where 0 <= it <= 100, "Give a whole number from 0 to 100."
pub type HoldingTime = Int where 5 <= it <= 1440, "A holding time is 5 to 1,440 minutes."
pub type Wait = Int where 0 <= it <= 1440, "A wait is 0 to 1,440 minutes."
pub type MakingTime = Int where 0 <= it <= 720, "Give a whole number from 0 to 720."
pub type BatchSize = Int where 1 <= it <= 9999, "A batch is 1 to 9,999 portions."

pub data Dish {
  key id: Int,
  name: Name,
  heat: Heat,
  allergens: List<Allergen> = [],
  diet: Diet = :vegan,
  portion: Ounces = 4,
  popularity: Percent = 30,        // This many students in a hundred take a portion.
  own_limit: HoldingTime? = none,  // Some dishes, such as fries, spoil before the kitchen's limit.
  minutes_to_make: MakingTime? = none,
  largest_batch: BatchSize? = none,
  color: Color = :golden,
  texture: Texture = :chunks,
}

pub spec fn has_unique_ids(menu: [Dish]) -> Bool {
  every later in 0..menu.size {
    every earlier in 0..later { menu[earlier].id != menu[later].id }
  }
}

// The most minutes that the kitchen lets a pan stay on a counter, and lets made food wait before it
// goes out.
pub data Holding {
  hot: HoldingTime = 120,
  cold: HoldingTime = 180,
  hot_wait: Wait = 30,
  cold_wait: Wait = 240,
}

pub Dish is Json
pub Holding is Json

pub fn Holding.limit_for(self, dish: Dish) -> HoldingTime {
  // A dish's own limit can shorten the kitchen's, and can never lengthen it.
  claim result <= if dish.heat == :hot { @hot } else { @cold }
  claim if dish.own_limit is some(own) { result <= own }
  claim dish.own_limit == result or result == if dish.heat == :hot { @hot } else { @cold }

  usual = match dish.heat {
    :hot => @hot
    :cold => @cold
  }

  min(usual, dish.own_limit else usual)
}

pub fn Holding.wait_for(self, dish: Dish) -> Wait {
  spec kitchens = if dish.heat == :hot { @hot_wait } else { @cold_wait }

  claim result <= kitchens
  claim if dish.own_limit is some(own) { result <= own }
  claim dish.own_limit == result or result == kitchens

  usual = match dish.heat {
    :hot => @hot_wait
    :cold => @cold_wait
  }

  min(usual, dish.own_limit else usual)
}

test "the shorter of the kitchen's limit and the dish's own applies" {
  holding = Holding { hot: 90, cold: 200 }
  expect holding.limit_for(Dish { id: 1, name: "Slaw", heat: :cold }) == 200
  expect holding.limit_for(Dish { id: 2, name: "Fries", heat: :hot, own_limit: 30 }) == 30
  expect holding.limit_for(Dish { id: 3, name: "Stew", heat: :hot, own_limit: 240 }) == 90
}
