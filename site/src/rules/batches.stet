// What the cooks have to make, and when. Times are in minutes after opening, or negative before it.
import ./counter { Place }
import ./dish { Dish, Holding }
import ./outlook { Outlook }
import ./sizes { ounces_per_quart }

// One pan that goes out, as the line is set or as a refill.
pub data PanOut { dish: Dish, place: Place, minute: Int, fill: Int }

pub data Batch { dish: Dish, ready: Int, portions: Int, pans: List<PanOut> }

pub fn Batch.start(self) -> Int? { @ready - (try @dish.minutes_to_make) }

// A batch with no start goes by when it's ready.
pub fn Batch.listed_at(self) -> Int { @start() else @ready }

pub fn Batch.tenths_of_quarts(self) -> Int {
  claim 32 * (result - 1) < 10 * @portions * @dish.portion <= 32 * result

  (10 * @portions * @dish.portion).ceil_div(ounces_per_quart)
}

pub fn batches(outlooks: [Outlook], holding: Holding) -> List<Batch> {
  // Every pan that goes out is in exactly one batch, and nothing else is in any.
  claim every pan: PanOut {
    result.sum(batch => batch.pans.count_of(pan))
      == outlooks.sum(outlook => count_in_slot(outlook, pan))
  }

  claim every batch in result { batch.is_sound(holding) }
  claim every index in 1..result.size { result[index - 1].order() <= result[index].order() }

  var pans = pans_out(outlooks)
  pans.sort_by(pan => (pan.dish.id, pan.minute, pan.place.well, pan.place.slot))
  gather(pans, holding).sorted_by(batch => batch.order())
}

fn Batch.order(self) -> (Int, Int, Int) { (@listed_at(), @pans[0].place.well, @pans[0].place.slot) }

// Counts this pan among those of one slot. Two can be alike, if one empties within the minute.
spec fn count_in_slot(outlook: Outlook, pan: PanOut) -> Int {
  outlook.loads.count(load => {
    (pan.dish, pan.place) == (outlook.placed.pan.dish, outlook.placed.place)
      and (pan.minute, pan.fill) == (load.from, load.fill)
  })
}

// A batch is ready just as its first pan goes out, keeps none waiting too long, is within the
// largest, and has exactly its pans' portions.
spec fn Batch.is_sound(self, holding: Holding) -> Bool {
  @pans.first()?.minute == @ready
    and @portions == @pans.sum(pan => pan.fill)
    and @portions <= (@dish.largest_batch else @portions)
    and every pan in @pans {
      pan.dish == @dish and 0 <= pan.minute - @ready <= holding.wait_for(@dish)
    }
}

spec fn PanOut.fits_a_batch(self) -> Bool { @fill <= (@dish.largest_batch else @fill) }

fn pans_out(outlooks: [Outlook]) -> List<PanOut> {
  claim every pan: PanOut {
    result.count_of(pan) == outlooks.sum(outlook => count_in_slot(outlook, pan))
  }

  claim every pan in result { pan.fits_a_batch() }

  var pans = List<PanOut>()
  for outlook in outlooks { pans += pans_of(outlook) }

  pans
}

fn pans_of(outlook: Outlook) -> List<PanOut> {
  claim every pan: PanOut { result.count_of(pan) == count_in_slot(outlook, pan) }
  claim every pan in result { pan.fits_a_batch() }

  (dish, place) = (outlook.placed.pan.dish, outlook.placed.place)
  outlook.loads.map(load => PanOut { dish, place, minute: load.from, fill: load.fill })
}

// Each dish's pans have to come together, in the order that they go out.
fn gather(pans: [PanOut], holding: Holding) -> List<Batch> {
  proved require every pan in pans { pan.fits_a_batch() }
  proved require every index in 1..pans.size {
    pans[index - 1].dish != pans[index].dish or pans[index - 1].minute <= pans[index].minute
  }

  claim every pan: PanOut {
    result.sum(batch => batch.pans.count_of(pan)) == pans.count_of(pan)
  }

  claim every batch in result { batch.is_sound(holding) }

  var found = List<Batch>()
  for index, pan in pans {
    invariant every batch in found { batch.is_sound(holding) }

    // The latest batch has the pan before this one, so it's ready in time for this one too.
    invariant if found.last() is some(latest) {
      index > 0 and latest.dish == pans[index - 1].dish and latest.ready <= pans[index - 1].minute
    }

    if found.last() is some(latest) and latest.has_room_for(pan, holding) {
      edit batch = found[found.size - 1]
      batch.portions += pan.fill
      batch.pans.push(pan)
    } else {
      found.push(Batch { dish: pan.dish, ready: pan.minute, portions: pan.fill, pans: [pan] })
    }
  }

  found
}

fn Batch.has_room_for(self, pan: PanOut, holding: Holding) -> Bool {
  portions = @portions + pan.fill
  pan.dish == @dish
    and pan.minute - @ready <= holding.wait_for(@dish)
    and portions <= (@dish.largest_batch else portions)
}

pub data DishTotal { dish: Dish, to_make: Int, served: Int }

// The dishes are in order of their first place.
pub fn dish_totals(outlooks: [Outlook]) -> List<DishTotal> {
  claim every outlook in outlooks {
    any total in result { total.dish.id == outlook.placed.pan.dish.id }
  }

  claim result.sum(total => total.to_make)
    == outlooks.sum(outlook => outlook.loads.sum(load => load.fill))
  claim result.sum(total => total.served) == outlooks.sum(outlook => outlook.served())

  claim every total in result { total.to_make == portions_of(total.dish.id, outlooks) }

  // The cooks are never told to make less of a dish than is served.
  claim every total in result { total.served <= total.to_make }

  var totals = Map<Int, DishTotal>()
  for index, outlook in outlooks {
    invariant every done in outlooks[..index] { totals.has(done.placed.pan.dish.id) }
    invariant totals.values().sum(total => total.to_make)
      == outlooks[..index].sum(done => done.loads.sum(load => load.fill))
    invariant totals.values().sum(total => total.served)
      == outlooks[..index].sum(done => done.served())
    invariant every id, total in totals { total.dish.id == id and total.served <= total.to_make }
    invariant every id: Int {
      (totals.get(id)?.to_make else 0) == portions_of(id, outlooks[..index])
    }

    dish = outlook.placed.pan.dish
    edit total = totals.get_or_insert(dish.id, DishTotal { dish, to_make: 0, served: 0 })
    total.to_make += outlook.loads.sum(load => load.fill)
    total.served += outlook.served()
  }

  totals.values()
}

spec fn portions_of(id: Int, outlooks: [Outlook]) -> Int {
  outlooks.sum(it => if it.placed.pan.dish.id == id { it.loads.sum(load => load.fill) } else { 0 })
}
