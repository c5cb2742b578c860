// Dishes for the rules' tests to share.
import ./dish { Dish }

pub const rice = Dish { id: 1, name: "Rice", heat: :hot }
pub const satay = Dish { id: 2, name: "Satay", heat: :hot, allergens: [:peanut, :soy], diet: :meat }
pub const tofu = Dish { id: 3, name: "Tofu", heat: :hot, allergens: [:soy] }
pub const slaw = Dish { id: 4, name: "Slaw", heat: :cold, allergens: [:egg], diet: :vegetarian }
