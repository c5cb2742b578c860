import ./dish { Dish }
import ./fixtures { counter_of, rice, satay, tofu, well_of }
import ./service { Service }

// By default, 300 students come steadily for three hours, and take a portion every two minutes.
// A half pan that is 4 inches deep holds 6.7 quarts, and 90% of that is 48 portions of 4 ounces.
fn flags_of(counter: Counter, hot: Int = 180) -> List<Text> {
  review(counter, Holding { hot }).flags.map(flag => match flag {
    :allergen(drip) => "{drip.from.place.label()} over {drip.over.place.label()}: {drip.allergens().map(it => it.name).join(" ")}"
    :diet(drip) => "{drip.from.place.label()} over {drip.over.place.label()}: diet"
    :outstays(outlook) => "{outlook.placed.place.label()} outstays"
    :rushed(outlook) => "{outlook.placed.place.label()} rushed"
  })
}

fn halves(front: Dish, back: Dish) -> Counter {
  counter_of([well_of([(front, :half), (back, :half)])])
}

test "only the allergens that the dish below lacks are flagged" {
  expect flags_of(halves(rice, satay)) == ["1B over 1A: peanut soy"]
  expect flags_of(halves(tofu, satay)) == ["1B over 1A: peanut"]
  expect flags_of(halves(satay, tofu)) == []
}

test "meat over a vegan dish is advice, and the reverse is nothing" {
  ham = Dish { id: 9, name: "Ham", heat: :hot, diet: :meat }
  expect flags_of(halves(rice, ham)) == ["1B over 1A: diet"]
  expect flags_of(halves(ham, rice)) == []
}

test "a half pan of 48 portions lasts 96 minutes, or until closing beside another of its dish" {
  expect flags_of(halves(tofu, rice), hot: 96) == []
  expect flags_of(halves(tofu, rice), hot: 95) == ["1A outstays", "1B outstays"]
  expect flags_of(halves(rice, rice), hot: 180) == []
  expect flags_of(halves(rice, rice), hot: 179) == ["1A outstays", "1B outstays"]
}

test "a pan that empties too fast for a runner needs a deeper one" {
  counter = Counter { ..halves(tofu, rice), service: Service { students: 4500 } }
  expect flags_of(counter) == ["1A rushed", "1B rushed"]
  expect review(counter, Holding {}).outlooks[0].best_depth() == :deep
}

test "a shallower pan is suggested only if it would be in time" {
  expect review(halves(tofu, rice), Holding { hot: 60 }).outlooks[0].best_depth() == :shallow
  expect review(halves(tofu, rice), Holding { hot: 59 }).outlooks[0].best_depth() is none
}

test "a pan's level falls, and is full again at the refill" {
  outlook = review(halves(tofu, rice), Holding {}).outlooks[0]
  expect [0, 20, 95, 96, 180].map(minute => outlook.left_at(minute)) == [48, 38, 1, 48, 6]
}

test "a pan's level is never above full, and only reaches nothing at closing" (service: Service) {
  outlook = review(Counter { ..halves(tofu, rice), service }, Holding {}).outlooks[0]
  for minute in 0..=service.length() {
    expect Int(minute < service.length()) <= outlook.left_at(minute) <= outlook.portions
  }
}
