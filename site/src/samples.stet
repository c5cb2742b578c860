// The kitchen that a first visit starts with. Its main line has a few mistakes, to show the flags.
import ./rules/counter { Counter }
import ./rules/dish { Allergen, Color, Diet, Dish, Heat, Percent, Texture }
import ./rules/identity { identified }
import ./rules/saved { SavedKitchen }
import ./rules/service { Service }
import ./rules/sizes { Depth, Ounces, PanSize }
import ./rules/well { Well }

table Sample | title: Str | heat: Heat | allergens: List<Allergen> | diet: Diet | portion: Ounces
    | share: Percent | color: Color | texture: Texture {
  mac       | "Mac and cheese" | :hot  | [:milk, :gluten]     | :vegetarian | 6 | 45 | :yellow | :noodles
  chicken   | "Roast chicken"  | :hot  | []                   | :meat       | 5 | 35 | :golden | :chunks
  satay     | "Peanut tofu"    | :hot  | [:soy, :peanut]      | :vegan      | 5 | 22 | :orange | :chunks
  rice      | "Jasmine rice"   | :hot  | []                   | :vegan      | 4 | 40 | :white  | :grains
  broccoli  | "Broccoli"       | :hot  | []                   | :vegan      | 3 | 25 | :green  | :beans
  carrots   | "Carrots"        | :hot  | []                   | :vegan      | 3 | 12 | :orange | :sticks
  shrimp    | "Garlic shrimp"  | :hot  | [:milk, :crustacean] | :meat       | 4 | 20 | :pink   | :leaves
  meatballs | "Meatballs"      | :hot  | [:egg, :gluten]      | :meat       | 5 | 28 | :brown  | :beans
  marinara  | "Marinara"       | :hot  | []                   | :vegan      | 3 | 30 | :red    | :sauce
  spaghetti | "Spaghetti"      | :hot  | [:gluten]            | :vegan      | 6 | 35 | :cream  | :noodles
  beef      | "Taco beef"      | :hot  | []                   | :meat       | 4 | 55 | :brown  | :grains
  beans     | "Black beans"    | :hot  | []                   | :vegan      | 3 | 45 | :black  | :beans
  queso     | "Queso"          | :hot  | [:milk]              | :vegetarian | 2 | 45 | :yellow | :sauce
  eggs      | "Scrambled eggs" | :hot  | [:milk, :egg]        | :vegetarian | 4 | 65 | :yellow | :chunks
  sausage   | "Sausage"        | :hot  | []                   | :meat       | 3 | 45 | :brown  | :sticks
  potatoes  | "Home fries"     | :hot  | []                   | :vegan      | 4 | 55 | :golden | :chunks
  greens    | "Mixed greens"   | :cold | []                   | :vegan      | 6 | 35 | :lime   | :leaves
  tomatoes  | "Tomatoes"       | :cold | []                   | :vegan      | 2 | 25 | :red    | :beans
  beets     | "Beets"          | :cold | []                   | :vegan      | 2 | 12 | :purple | :chunks
  olives    | "Olives"         | :cold | []                   | :vegan      | 1 | 15 | :black  | :beans
  feta      | "Feta"           | :cold | [:milk]              | :vegetarian | 1 | 25 | :white  | :chunks
  hummus    | "Hummus"         | :cold | [:sesame]            | :vegan      | 2 | 20 | :cream  | :sauce
  tuna      | "Tuna salad"     | :cold | [:egg, :fish]        | :meat       | 3 | 15 | :pink   | :grains
  walnuts   | "Walnuts"        | :cold | [:tree_nut]          | :vegan      | 1 | 15 | :brown  | :chunks
  salsa     | "Salsa"          | :cold | []                   | :vegan      | 2 | 50 | :red    | :grains
  guacamole | "Guacamole"      | :cold | []                   | :vegan      | 2 | 55 | :lime   | :sauce
  cheddar   | "Cheddar"        | :cold | [:milk]              | :vegetarian | 1 | 55 | :yellow | :grains
  yogurt    | "Yogurt"         | :cold | [:milk]              | :vegetarian | 4 | 30 | :white  | :sauce
  melon     | "Melon"          | :cold | []                   | :vegan      | 4 | 40 | :pink   | :chunks
}

fn Sample.dish(self) -> Dish {
  Dish {
    id: Int(self),
    name: @title,
    heat: @heat,
    allergens: @allergens,
    diet: @diet,
    portion: @portion,
    popularity: @share,
    minutes_to_make: if @heat == :hot { 30 } else { 15 },
    color: @color,
    texture: @texture,
  }
}

fn well(pans: [(Sample, PanSize, Depth)]) -> Well {
  dishes = pans.map(((sample, size, depth)) => (sample.dish(), size, depth))
  Well.filled_with(pans[0].0.heat, dishes) catch _ { panic("a sample well doesn't fit") }
}

fn main_line() -> Counter {
  wells = [
    well([(:rice, :half, :medium), (:satay, :half, :medium)]),
    well([(:mac, :full, :medium)]),
    well([(:broccoli, :third, :medium), (:carrots, :third, :deep), (:shrimp, :third, :medium)]),
    well([(:chicken, :half_long, :medium), (:meatballs, :half_long, :medium)]),
    well([(:tomatoes, :sixth, :medium), (:feta, :sixth, :medium), (:greens, :two_thirds, :medium)]),
  ]

  Counter { name: "Main line", wells, service: Service { students: 420, rush: :middle } }
}

fn salad_bar() -> Counter {
  wells = [
    well([(:greens, :full, :medium)]),
    well([
      (:feta, :ninth, :medium), (:olives, :ninth, :medium), (:walnuts, :ninth, :medium),
      (:tomatoes, :third, :shallow), (:beets, :third, :shallow),
    ]),
    well([(:tuna, :quarter, :shallow), (:hummus, :quarter, :shallow), (:melon, :half, :medium)]),
  ]

  Counter { name: "Salad bar", wells, service: Service { closes: 15 * 60, rush: :two_waves } }
}

fn taco_night() -> Counter {
  wells = [
    well([(:beef, :half, :medium), (:rice, :half, :medium)]),
    well([(:beans, :half_long, :medium), (:queso, :half_long, :shallow)]),
    well([
      (:salsa, :quarter, :medium), (:cheddar, :quarter, :shallow), (:guacamole, :half, :shallow),
    ]),
    Well.covered(:cold),
  ]

  service = Service { opens: 17 * 60, closes: 20 * 60, students: 360, rush: :early }
  Counter { name: "Taco night", wells, service, plate: :right }
}

fn breakfast() -> Counter {
  wells = [Heat.hot, :hot, :hot, :cold].map(Well.covered)
  service = Service { opens: 7 * 60, closes: 10 * 60, students: 240, rush: :late }
  Counter { name: "Breakfast", wells, service }
}

pub fn sample_kitchen() -> SavedKitchen {
  SavedKitchen {
    dishes: Sample.all.map(sample => sample.dish()),
    counters: identified([main_line(), salad_bar(), taco_night(), breakfast()]),
  }
}
