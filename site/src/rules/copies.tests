import ./counter { Counter }
import ./dish { Dish, Holding, Percent }
import ./fills { FillRule }
import ./fixtures { counter_of, rice, satay, slaw, tofu, well_of }
import ./service { Service }
import ./spoon { Plate }
import ./well { Well }

fn lunch() -> SavedKitchen {
  counter = counter_of([well_of([(rice, :half), (satay, :half)]), Well.covered(:cold)])
  SavedKitchen { dishes: [rice, satay, slaw], counters: [counter] }
}

test "a copy gives back the kitchen that was saved" (
  dish: Dish,
  service: Service,
  plate: Plate,
  holding: Holding,
  fill_rule: FillRule,
  spare: Percent,
) {
  served = Dish { ..dish, id: 9 }
  dinner = Counter {
    id: "dinner",
    name: dish.name,
    wells: [well_of([(served, :full)])],
    service,
    plate,
    fill_rule,
    spare,
  }

  kitchen = Kitchen([served] + lunch().dishes, lunch().counters + [dinner], holding)
  expect read_copy(write_copy(kitchen)) == kitchen
}

test "a copy that's cut short anywhere is refused" {
  file = write_copy(lunch().kitchen())
  for size in 0..file.size {
    expect read_copy(file.bytes[..size]) fails CopyRefusal.unreadable
  }
}

test "a copy that breaks a rule, or has a word that isn't known, is refused" {
  (sound, broken) = each(
    (`{"heat":"hot","layout"`, `{"heat":"cold","layout"`),
    (`"row":3`, `"row":2`),
    (`[null]`, `[]`),
    (`"cold":180`, `"cold":0`),
    (`"students":300`, `"students":-1`),
    (`"set_out_early":0`, `"set_out_early":61`),
    (`"set_out_early":0`, `"set_out_early":-1`),
    (`"set_out_early":0`, `"set_out_early":2.5`),
    (`"spare":10`, `"spare":101`),
    (`"fill_rule":"full"`, `"fill_rule":"half"`),
    (`"hot_wait":30`, `"hot_wait":1441`),
    (`"Slaw",`, `"Slaw","minutes_to_make":721,`),
    (`"Slaw",`, `"Slaw","largest_batch":0,`),
    (`"Slaw"`, `" "`),
    (`"egg"`, `"eggs"`),
    (`"allergens":["egg"]`, `"alergens":["egg"]`),
    (`"allergens":["egg"]`, `"allergens":["egg"],"allergens":[]`),
  )
  expect read_copy(
    write_copy(lunch().kitchen()).replace(sound, broken)
  ) fails CopyRefusal.unreadable
}

test "a copy that the browser's own would need mending for is refused, with the dish's name" {
  (dishes, name): (List<Dish>, Text) = each(
    ([rice, Dish { ..satay, allergens: [:soy] }], "Satay"),
    ([rice, Dish { ..satay, heat: :cold }], "Satay"),
    ([satay], "Rice"),
    ([rice, satay, Dish { ..tofu, id: rice.id }], "Tofu"),
  )
  file = json.encode(SavedKitchen { ..lunch(), dishes })
  _ = read_copy(file) catch refusal {
    expect refusal == :mismatched([name])
    return
  }

  panic("it was opened")
}

test "a copy whose menu lists a dish twice is refused" {
  file = json.encode(SavedKitchen { ..lunch(), dishes: [rice, satay, rice] })
  expect read_copy(file) fails CopyRefusal.unreadable
}
