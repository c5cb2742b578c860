import ./fixtures { counter_of, outline, rice, satay, tofu, well_of }

// Satay is behind the rice, whatever the menu says.
fn saved_with(menu: [Dish]) -> SavedKitchen {
  SavedKitchen { dishes: menu, counters: [counter_of([well_of([(rice, :half), (satay, :half)])])] }
}

fn served(kitchen: Kitchen) -> List<Dish> { kitchen.counters[0].pans().map(it => it.pan.dish) }

test "a kitchen whose pans match its menu is read as it was saved" {
  saved = saved_with([tofu, satay, rice])
  expect SavedKitchen(saved.kitchen()) == saved and saved.mismatches() == []
}

test "the menu overrules a pan, in any field" {
  listed = each(
    Dish { ..satay, allergens: [:peanut, :soy, :fish] },
    Dish { ..satay, allergens: [] },
    Dish { ..satay, own_limit: 30 },
  )
  saved = saved_with([rice, listed])
  expect served(saved.kitchen()) == [rice, listed] and saved.mismatches() == ["Satay"]
}

test "a dish that's only in a pan goes back on the menu" {
  saved = saved_with([rice])
  expect saved.kitchen().dishes == [rice, satay] and served(saved.kitchen()) == [rice, satay]
  expect saved.mismatches() == ["Satay"]
}

test "a dish that the menu calls cold leaves its hot well" {
  saved = saved_with([rice, Dish { ..satay, heat: :cold }])
  expect outline(saved.kitchen().counters[0]) == "1A 1/2 Rice, 1B 1/2 cover"
  expect saved.mismatches() == ["Satay"]
}

test "of two dishes with one id, the first stays" {
  saved = saved_with([rice, satay, Dish { ..tofu, id: satay.id }])
  expect saved.kitchen().dishes == [rice, satay] and saved.mismatches() == ["Tofu"]
}

test "no pan is changed without a word, and mending once is enough" (menu: List<(u8, u8)>) {
  saved =
    saved_with(menu.map(((choice, id)) => Dish { ..[rice, satay, tofu][choice % 3], id: id % 4 }))
  mended = SavedKitchen(saved.kitchen())
  expect mended.counters == saved.counters or not saved.mismatches().is_empty()
  expect mended.mismatches() == [] and mended.kitchen() == saved.kitchen()
}
