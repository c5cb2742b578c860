import ./fixtures { at, counter_of, outline, rice, satay, slaw, tofu, well_of }
import ./layout { layouts }

fn line() -> Counter {
  counter_of([
    well_of([(rice, :half), (satay, :half)]),
    Well.covered(:hot),
    well_of([(slaw, :full)]),
  ])
}

fn Counter.pan(self, label: Str) -> Placed { @pan_at(at(label)) else panic("there's no pan there") }

test "each dish that's added divides the well further" {
  var counter = counter_of([Well.covered(:hot)])
  _ = counter.add_dish(at("1A"), rice)
  expect outline(counter) == "1A 1/1 Rice"
  expect counter.add_dish(at("1A"), tofu).landed == at("1A")
  expect outline(counter) == "1A 1/2 Tofu, 1B 1/2 Rice"
  expect counter.add_dish(at("1B"), satay).landed == at("1B")
  expect outline(counter) == "1A 1/2 Tofu, 1B 1/4 Satay, 1C 1/4 Rice"
}

test "a smaller pan leaves a cover, and a larger one shrinks its neighbor" {
  var counter = line()
  _ = counter.resize(counter.pan("1A"), :quarter)
  expect outline(counter).starts_with("1A 1/4 Rice, 1B 1/4 cover, 1C 1/2 Satay, 2A")
  _ = counter.resize(counter.pan("1A"), :two_thirds)
  expect outline(counter).starts_with("1A 2/3 Rice, 1B 1/3 Satay, 2A")
  expect counter.resize(counter.pan("1A"), :full) fails Refusal.no_room
}

test "pans swap within a well, and keep their size in an empty one" {
  var counter = line()
  expect counter.move(counter.pan("1A"), at("1B")).landed == at("1B")
  expect outline(counter).starts_with("1A 1/2 Satay, 1B 1/2 Rice, 2A")
  _ = counter.move(counter.pan("1B"), at("2A"))
  expect outline(counter).starts_with("1A 1/2 Satay, 1B 1/2 cover, 2A 1/2 Rice, 2B 1/2 cover")
  expect counter.move(counter.pan("1A"), at("3A")) fails Refusal.wrong_heat(_)
}

test "two pans of one dish that trade sizes are noticed, if their depths differ" {
  var counter = counter_of([
    Well.filled_with(:hot, [(rice, :half, :shallow), (tofu, :half, :medium)]),
    Well.filled_with(:hot, [(rice, :half_long, :deep), (tofu, :half_long, :medium)]),
  ])

  resized = counter.move(counter.pan("1A"), at("2A")).resized
  expect counter.pans().filter(it => resized.has(it.place)).map(it => (it.slot.size, it.pan.depth))
    == [(:half, :deep), (:half_long, :shallow)]
}

test "covers join up when the last pan goes" {
  var counter = line()
  counter.remove(at("1A"))
  counter.remove(at("1B"))
  expect outline(counter) == "1A 1/1 cover, 2A 1/1 cover, 3A 1/1 Slaw"
}

type Step = add(u8) | resize(PanSize) | move(u8) | remove

test "no change loses or repeats a pan" (steps: List<(u8, Step)>) {
  var counter = line(), ids: List<Int> = [rice.id, satay.id, slaw.id]
  for (number, step) in steps {
    places = counter.places()
    place = places[number % places.size]
    {
      match (step, counter.pan_at(place)) {
        (:add(choice), _) => {
          dish = [rice, satay, tofu, slaw][choice % 4]
          landed = counter.add_dish(place, dish).landed
          expect counter.pan_at(landed)?.pan.dish == dish
          ids.push(dish.id)
        }
        (:resize(size), some(placed)) => _ = counter.resize(placed, size)
        (:move(to), some(placed)) => {
          landed = counter.move(placed, places[to % places.size]).landed
          expect counter.pan_at(landed)?.pan == placed.pan
        }
        (:remove, some(placed)) => {
          counter.remove(place)
          _ = ids.remove(ids.find(placed.pan.dish.id) else panic("it wasn't there"))
        }
        (_, none) => {}
      }
    } catch _ {}

    expect counter.pans().map(placed => placed.pan.dish.id).sorted() == ids.sorted()
  }
}

// The claims would let every change be refused.
test "in every layout, a change is refused only if no layout has room for it" {
  slots = layouts[each(0..layouts.size)].slots
  before = counter_of([well_of(slots.map(slot => (rice, slot.size))), well_of([(tofu, :full)])])
  for placed in before.pans().filter(it => it.place.well == 0) {
    var counter = copy before
    expect is_accepted(() => counter.add_dish(placed.place, tofu)) == (slots.size < 9)
    for size in PanSize.all {
      has_room =
        layouts.any(it => it.slots.size >= slots.size and it.slots.any(slot => slot.size == size))
      counter = copy before
      expect is_accepted(() => counter.resize(placed, size)) == has_room
    }

    for to in before.places() {
      counter = copy before
      expect counter.move(placed, to) succeeds
    }
  }
}

// The claim doesn't say that a full pan is cut across, or how the slots are lettered.
test "in every layout, a divided pan gets the next size down, in a layout that's listed" {
  slots = layouts[each(0..layouts.size)].slots
  before = counter_of([well_of(slots.map(slot => (rice, slot.size)))])
  for (whole, half) in [
    (PanSize.full, PanSize.half),
    (:two_thirds, :third),
    (:half, :quarter),
    (:half_long, :quarter),
    (:third, :sixth),
  ] {
    for placed in before.pans().filter(it => it.slot.size == whole) {
      var counter = copy before
      outcome = counter.add_dish(placed.place, tofu)
      expect counter.slot_at(outcome.landed) == Slot { ..placed.slot, size: half }
      expect outcome.resized.map(place => counter.slot_at(place)?.size) == [half]
      expect layouts.has(counter.wells[0].layout)
    }
  }
}

fn is_accepted(change: fn() -> Outcome fails Refusal) -> Bool {
  _ = change() catch _ { return false }
  true
}
