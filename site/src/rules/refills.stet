// The pans that follow one another through a slot, for as long as anybody is left to serve.
import ./fills { Filling }
import ./outstaying { full_pans_go_stale, is_same_pan_later, leaves_stale_food, times_out }
import ./service { Demand }

pub type Ending = emptied | timed_out | closed

// One pan's time on the counter, in minutes after opening, the portions that it goes out with, and
// how many of them it serves. A time before opening is negative.
pub data Load { from: Int, until: Int, fill: Int, served: Int, ending: Ending }

// A pan that's set out early only starts to serve at opening.
pub fn Load.serves_from(self) -> Int { max(@from, 0) }

// Returns how long it's out while the counter is open.
pub fn Load.minutes(self) -> Int { max(@until, 0) - @serves_from() }

// A pan is done when it's empty, or else when it reaches the holding time. A fresh one replaces it
// if there are portions left to serve, and otherwise it stays in the well, empty. The first goes
// out `early` minutes before opening, and its holding time runs from then.
pub fn schedule(demand: Demand, filling: Filling, limit: Int, early: Size) -> List<Load> {
  require limit >= 1
  spec portions = filling.most()
  spec is_full = filling.rule == :full

  claim keeps_time(result, demand, limit, early)
  claim follows_the_filling(result, demand, filling, limit)
  claim never_overfills(result, filling)
  claim meets_demand(result, demand)
  claim serves_nobody_before_opening(result)
  claim is_refilled_on_time(result, demand)
  claim wastes_no_refill(result, demand)

  // A pan is marked as timed out just when food would go stale.
  claim leaves_stale_food(result, demand, limit) == times_out(result)
  claim if is_full {
    full_pans_go_stale(demand, portions, limit, early) == times_out(result)
  }

  // Filled to need, no pan leaves more than the spare, or the one portion that it has to have.
  claim if filling.rule == :to_need {
    every load in result { load.fill - load.served <= max(filling.spare_portions(), 1) }
  }

  var loads = List<Load>(), from = -Int(early), served_before = 0

  // Times are rounded up, so a pan that empties at closing may still leave students to serve.
  while loads.is_empty() or served_before < demand.total() {
    invariant served_before == loads.sum(load => load.served)
    invariant served_before <= demand.taken_by(from)

    // So far, each pan was changed on time, and none has timed out without cause.
    invariant from == (loads.last()?.until else -early)
    invariant loads.is_empty() or keeps_time(loads, demand, limit, early)
    invariant is_refilled_on_time(loads, demand)
    invariant if is_full and times_out(loads) { full_pans_go_stale(demand, portions, limit, early) }

    // Until a pan times out, every full pan has been eaten to the bottom, and none has outstayed.
    invariant not is_full
      or times_out(loads)
      or from == demand.closing()
      or served_before == loads.size * portions
    invariant not is_full
      or times_out(loads)
      or every minute in -early..from { not is_same_pan_later(demand, portions, limit, minute) }

    load = next_load(demand, filling, limit, from, served_before)

    loads.push(load)
    from = load.until
    served_before += load.served
  }

  loads
}

fn next_load(demand: Demand, filling: Filling, limit: Int, from: Int, served_before: Int) -> Load {
  deadline = min(from + limit, demand.closing())
  fill = filling.fill_for(demand.taken_by(deadline) - served_before)
  for minute in from..=deadline {
    if demand.taken_by(minute) >= served_before + fill {
      return Load { from, until: minute, fill, served: fill, ending: :emptied }
    }
  }

  ending = if deadline == demand.closing() { Ending.closed } else { Ending.timed_out }
  Load { from, until: deadline, fill, served: demand.taken_by(deadline) - served_before, ending }
}

// The pans follow one another from when the line is set, and none has food past the holding time.
// One that isn't eaten keeps its food until just then, or until closing.
pub spec fn keeps_time(loads: [Load], demand: Demand, limit: Int, early: Int) -> Bool {
  loads.first()?.from == -early
    and (every index in 1..loads.size { loads[index].from == loads[index - 1].until })
    and every load in loads {
      0 <= load.until - load.from <= limit and match load.ending {
        :emptied => true
        :timed_out => load.until - load.from == limit and load.until < demand.closing()
        :closed => load.until == demand.closing()
      }
    }
}

// Each pan is filled for what's still to serve by its holding time, or by closing if that's sooner.
pub spec fn follows_the_filling(
  loads: [Load],
  demand: Demand,
  filling: Filling,
  limit: Int,
) -> Bool {
  every index, load in loads {
    need = demand.taken_by(min(load.from + limit, demand.closing()))
      - loads[..index].sum(it => it.served)
    load.fill == min(filling.most(), match filling.rule {
      :full => filling.capacity
      :to_need => max(need + filling.spare_portions(), 1)
    })
  }
}

// No pan goes out bare, or with more than it holds or than one batch can be.
pub spec fn never_overfills(loads: [Load], filling: Filling) -> Bool {
  every load in loads {
    1 <= load.fill <= filling.capacity and load.fill <= (filling.largest_batch else load.fill)
  }
}

// No pan serves more than it was given, only one that has served it all is called empty, and
// together they serve the whole demand.
pub spec fn meets_demand(loads: [Load], demand: Demand) -> Bool {
  loads.sum(load => load.served) == demand.total() and every load in loads {
    0 <= load.served <= load.fill and (load.ending == :emptied) == (load.served == load.fill)
  }
}

// A pan that's gone by opening has served nothing.
pub spec fn serves_nobody_before_opening(loads: [Load]) -> Bool {
  every load in loads { load.until > 0 or load.served == 0 }
}

// No pan is changed before students have taken what it serves, and no refill is late.
pub spec fn is_refilled_on_time(loads: [Load], demand: Demand) -> Bool {
  every index, load in loads {
    is_on_time(load, loads[..index].sum(it => it.served), demand)
  }
}

spec fn is_on_time(load: Load, served_before: Int, demand: Demand) -> Bool {
  load.from <= load.until <= demand.closing()
    and served_before + load.served <= demand.taken_by(load.until)
    and every minute in load.from..load.until {
      demand.taken_by(minute) < served_before + load.fill
    }
}

// A refill only goes out if the pans before it have left somebody unserved.
pub spec fn wastes_no_refill(loads: [Load], demand: Demand) -> Bool {
  every index in 1..loads.size { loads[..index].sum(load => load.served) < demand.total() }
}
