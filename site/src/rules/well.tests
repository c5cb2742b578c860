import json
import ./fixtures { rice, slaw, tofu }
import ./layout { Slot }

fn half_of(dish: Dish) -> Request {
  near = Slot { size: :half, column: 0, row: 0 }
  Request {
    pan: Pan { dish, depth: :medium },
    wish: Wish { size: :half, near, priority: :resident },
  }
}

fn names(well: Well) -> List<Text> { well.pans.map(pan => pan?.dish.name else "cover") }

test "a cover takes the room that a pan leaves" {
  expect names(arrange(:hot, [half_of(rice)]).well) == ["Rice", "cover"]
}

test "a cold dish is refused by a hot well, even an empty one" {
  expect arrange(:hot, [half_of(rice), half_of(slaw)]) fails Refusal.wrong_heat(_)
  var well = Well.covered(:hot)
  expect well.fill(0, half_of(slaw).pan) fails Refusal.wrong_heat(_)
  expect well.is_empty()
}

test "a changed dish changes in its pans, and leaves if it has turned cold" {
  var well = arrange(:hot, [half_of(rice), half_of(tofu)]).well
  pilaf = Dish { ..rice, name: "Pilaf" }
  well.follow_menu([pilaf, tofu])
  expect names(well) == ["Pilaf", "Tofu"]
  well.follow_menu([pilaf, Dish { ..tofu, heat: :cold }])
  expect names(well) == ["Pilaf", "cover"]
}

test "a saved well that mixes hot and cold, or has an open slot, isn't read" {
  saved = json.encode(arrange(:hot, [half_of(rice)]).well)
  expect json.try_decode<Well>(saved) is not none
  expect json.try_decode<Well>(saved.replace(`"Rice","heat":"hot"`, `"Rice","heat":"cold"`)) is none
  expect json.try_decode<Well>(saved.replace(",null]", "]")) is none
}
