// Dishes and counters for the rules' tests to share.
import ./counter { Counter, Place }
import ./dish { Dish }
import ./sizes { Depth, PanSize }
import ./well { Well }

pub const rice = Dish { id: 1, name: "Rice", heat: :hot }
pub const satay = Dish { id: 2, name: "Satay", heat: :hot, allergens: [:peanut, :soy], diet: :meat }
pub const tofu = Dish { id: 3, name: "Tofu", heat: :hot, allergens: [:soy] }
pub const slaw = Dish { id: 4, name: "Slaw", heat: :cold, allergens: [:egg], diet: :vegetarian }

pub fn well_of(pans: [(Dish, PanSize)]) -> Well {
  Well.filled_with(pans[0].0.heat, pans.map(((dish, size)) => (dish, size, Depth.medium)))
}

pub fn counter_of(wells: [Well]) -> Counter { Counter { id: "test", name: "Test", wells } }

// Reads a label such as "2B".
pub fn at(label: Str) -> Place { Place { well: label[0] - '1', slot: label[1] - 'A' } }

pub fn outline(counter: Counter) -> Text {
  counter.places()
    .map(place => {
      "{place.label()} {counter.slot_at(place)?.size.mark else "?"} {counter.pan_at(place)?.pan.dish.name else "cover"}"
    })
    .join(", ")
}
