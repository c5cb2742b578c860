import ./dish { Dish }
import ./fixtures { counter_of, outline, rice, satay, slaw, tofu, well_of }
import ./layout { layouts }
import ./sizes { Depth, PanSize }
import ./spoon { Plate }
import ./well { Well }

fn rearranged(counter: Counter) -> Counter {
  var search = Search(counter)
  while not search.is_done() { search.step() }

  search.best
}

test "the dish with the most allergens goes to the front" {
  counter = counter_of([well_of([(rice, :third), (tofu, :third), (satay, :third)])])
  expect outline(rearranged(counter)) == "1A 1/3 Satay, 1B 1/3 Tofu, 1C 1/3 Rice"
}

test "if the dripping pan has nowhere to go, the one below it moves" {
  hot = well_of([(satay, :half_long), (satay, :half_long)])
  counter = Counter {
    ..counter_of([hot, well_of([(slaw, :full)]), Well.covered(:cold)]),
    plate: :right,
  }

  expect outline(rearranged(counter)).ends_with("2A 1/1 cover, 3A 1/1 Slaw")
}

test "a harmless pan moves, if that brings dripping ones to the front" {
  ninths: List<(Dish, PanSize)> = [(rice, :ninth), (rice, :ninth), (satay, :ninth)]
  wells = [
    well_of(ninths + ninths + [(rice, :sixth), (satay, :sixth)]),
    well_of(List.filled(4, (satay, PanSize.sixth)) + [(rice, :third)]),
  ]

  counter = Counter { ..counter_of(wells), plate: :right }
  expect risky_drips(rearranged(counter)) < risky_drips(counter)
}

fn inventory(counter: Counter) -> List<(Int, Int, Int)> {
  counter.pans().map(it => (it.pan.dish.id, Int(it.slot.size), Int(it.pan.depth))).sorted()
}

test "the pans stay the same, and the drips never get worse" (
  choices: [(u8, [u8; 9]); 2],
  plate: Plate,
) {
  wells = choices.map(((layout, dishes)) => {
    slots = layouts[layout % layouts.size].slots
    pans = List.filled_by(slots.size, at => {
      ([rice, tofu, satay][dishes[at] % 3], slots[at].size, Depth.all[dishes[at] / 3 % 3])
    })

    Well.filled_with(:hot, pans)
  })

  counter = Counter { ..counter_of(wells), plate }
  after = rearranged(counter)
  expect inventory(after) == inventory(counter)
  expect risky_drips(after) <= risky_drips(counter)
}

test "in every layout, once the search ends, no one move that keeps the sizes would help" {
  (slots, plate) = (layouts[each(0..layouts.size)].slots, Plate.all[each(0..Plate.all.size)])
  for split in 1..slots.size {
    for (front, back) in [(satay, rice), (rice, satay)] {
      pans =
        List.filled_by(slots.size, at => (if at < split { front } else { back }, slots[at].size))
      next = well_of([(rice, :third), (rice, :third), (rice, :sixth), (rice, :sixth)])
      after = rearranged(Counter { ..counter_of([well_of(pans), next]), plate })
      for mover in after.pans() {
        for to in after.places() {
          var trial = copy after
          keeps_sizes = trial.move(mover, to).resized.is_empty()
          expect not keeps_sizes or risky_drips(trial) >= risky_drips(after)
        }
      }
    }
  }
}
