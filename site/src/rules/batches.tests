import ./counter { Counter }
import ./dish { Percent }
import ./fills { FillRule }
import ./fixtures { counter_of, rice, slaw, tofu, well_of }
import ./review { review }
import ./service { HeadStart, Rush, Service }

// By default, a portion is taken every two minutes for three hours. A sixth pan holds 12, so one
// goes out every 24 minutes.
fn outline(dish: Dish, holding: Holding, early: HeadStart = 0) -> List<(Int, Int)> {
  var counter = counter_of([well_of([(dish, :full)])])
  counter.service.set_out_early = early
  _ = counter.resize(counter.pans()[0], :sixth)
  batches(review(counter, holding).outlooks, holding).map(batch => (batch.ready, batch.portions))
}

test "a pan joins a batch if it would wait just as long as is allowed, and no longer" {
  expect outline(rice, Holding { hot_wait: 72 }) == [(0, 48), (96, 48)]
  expect outline(rice, Holding { hot_wait: 71 }) == [(0, 36), (72, 36), (144, 24)]
  expect outline(rice, Holding { hot_wait: 0 }).size == 8
}

test "a pan joins a batch that it would just fill, and is never split" {
  expect outline(Dish { ..slaw, largest_batch: 48 }, Holding {}) == [(0, 48), (96, 48)]
  expect outline(Dish { ..slaw, largest_batch: 47 }, Holding {}) == [(0, 36), (72, 36), (144, 24)]
}

test "a dish's own holding time limits its wait, and the kitchen's doesn't" {
  expect outline(slaw, Holding { cold: 72 }) == [(0, 96)]
  expect outline(Dish { ..slaw, own_limit: 72 }, Holding {}) == [(0, 48), (96, 48)]
}

test "a refill's wait counts from when the opening pan is set out" {
  expect outline(rice, Holding { hot_wait: 72 }, early: 1) == [(-1, 36), (72, 48), (168, 12)]
  expect outline(rice, Holding { hot_wait: 73 }, early: 1) == [(-1, 48), (96, 48)]
}

type Pans = List<(Text, Int, Int)>

// The model walks the clock and the counter, with a pot for each dish.
fn model(outlooks: [Outlook], holding: Holding) -> List<(Int, Int?, Pans)> {
  var pots = List<(Dish, Pans)>()
  for minute in -60..=180 {
    for outlook in outlooks {
      dish = outlook.placed.pan.dish
      wait = min(
        if dish.heat == :hot { holding.hot_wait } else { holding.cold_wait },
        dish.own_limit else 1440,
      )
      for load in outlook.loads.filter(it => it.from == minute) {
        pan = (outlook.placed.place.label(), minute, load.fill)
        if pots.find_last_where(pot => pot.0.id == dish.id) is some(index)
            and minute <= pots[index].1[0].1 + wait
            and pots[index].1.sum(it => it.2) + load.fill <= (dish.largest_batch else 1_000_000) {
          pots[index].1.push(pan)
        } else {
          pots.push((dish, [pan]))
        }
      }
    }
  }

  pots.sort_by(((dish, pans)) => (pans[0].1 - (dish.minutes_to_make else 0), pans[0].0))
  pots.map(((dish, pans)) => (dish.id, dish.minutes_to_make.map(it => pans[0].1 - it), pans))
}

data Recipe { minutes: u8?, batch: u8?, limit: u8? }

test "the batches are those of a cook who follows the clock" (
  recipes: [Recipe; 3],
  students: u16,
  rush: Rush,
  fill_rule: FillRule,
  spare: Percent,
  waits: (u8, u8),
  set_out_early: HeadStart,
) {
  menu = List.filled_by(3, index => Dish {
    ..[tofu, rice, slaw][index],
    minutes_to_make: recipes[index].minutes.map(it => it % 40),
    largest_batch: recipes[index].batch.map(it => Int(it) + 1),
    own_limit: recipes[index].limit.map(it => Int(it) + 5),
  })

  wells = [
    well_of([(menu[0], :third), (menu[1], :third), (menu[0], :third)]),
    well_of([(menu[2], :third), (menu[2], :two_thirds)]),
    well_of([(menu[0], :full)]),
  ]

  service = Service { students: students % 2000, rush, set_out_early }
  holding = Holding { hot_wait: waits.0, cold_wait: waits.1 }
  outlooks = review(Counter { ..counter_of(wells), service, fill_rule, spare }, holding).outlooks
  found = batches(outlooks, holding)
  expect found.map(
    batch => (
      batch.dish.id,
      batch.start(),
      batch.pans.map(pan => (pan.place.label(), pan.minute, pan.fill)),
    )
  ) == model(outlooks, holding)
  expect dish_totals(outlooks).map(total => (total.dish, total.to_make))
    == menu.map(dish => (dish, found.filter(it => it.dish == dish).sum(it => it.portions)))
}
