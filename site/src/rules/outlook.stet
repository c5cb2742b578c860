// How one pan will fare through a service.
import ./counter { Counter, Placed }
import ./dish { Dish, Holding }
import ./fills { Filling }
import ./outstaying { full_pans_go_stale, leaves_stale_food, times_out }
import ./refills {
  Load, follows_the_filling, is_refilled_on_time, keeps_time, meets_demand, never_overfills,
  schedule, serves_nobody_before_opening, wastes_no_refill,
}
import ./service { Demand, HeadStart }
import ./sizes { Depth, PanSize, portions_in }

// A runner can't keep up with a pan that empties in fewer minutes than this.
pub const shortest_refill = 8

pub type Outlook {
  pub readonly placed: Placed,
  pub readonly filling: Filling,
  pub readonly limit: Int,
  pub readonly early: HeadStart,
  pub readonly demand: Demand,
  pub readonly loads: List<Load>,
}
  claim @filling.largest_batch == @placed.pan.dish.largest_batch
  claim keeps_time(@loads, @demand, @limit, @early)
  claim follows_the_filling(@loads, @demand, @filling, @limit)
  claim never_overfills(@loads, @filling)
  claim meets_demand(@loads, @demand)
  claim serves_nobody_before_opening(@loads)
  claim is_refilled_on_time(@loads, @demand)
  claim wastes_no_refill(@loads, @demand)

pub fn demand_for(counter: Counter, dish: Dish) -> Demand {
  pan_count = counter.pans().count(other => other.pan.dish.id == dish.id)
  counter.service.demand(dish.popularity, max(pan_count, 1))
}

fn filling_for(placed: Placed, counter: Counter) -> Filling {
  dish = placed.pan.dish
  capacity = portions_in(placed.slot.size, placed.pan.depth, dish.portion)
  Filling {
    capacity,
    largest_batch: dish.largest_batch,
    rule: counter.fill_rule,
    spare: counter.spare,
  }
}

pub fn outlook_for(placed: Placed, counter: Counter, holding: Holding) -> Outlook {
  claim result.is_for(placed, counter, holding)
  claim result.outstays() == leaves_stale_food(result.loads, result.demand, result.limit)
  claim if counter.fill_rule == :full {
    result.outstays()
      == full_pans_go_stale(result.demand, result.filling.most(), result.limit, result.early)
  }

  dish = placed.pan.dish
  filling = filling_for(placed, counter)
  (demand, limit) = (demand_for(counter, dish), holding.limit_for(dish))
  early = counter.service.set_out_early
  loads = schedule(demand, filling, limit, early)
  Outlook { placed, filling, limit, early, demand, loads }
}

// Whether this goes by the pan's own size and depth, its dish's limit and demand, and its counter's
// way of filling and time of setting out.
pub spec fn Outlook.is_for(self, placed: Placed, counter: Counter, holding: Holding) -> Bool {
  dish = placed.pan.dish
  @placed == placed
    and @filling.capacity == portions_in(placed.slot.size, placed.pan.depth, dish.portion)
    and (@filling.rule, @filling.spare) == (counter.fill_rule, counter.spare)
    and @limit == holding.limit_for(dish)
    and @early == counter.service.set_out_early
    and @demand == demand_for(counter, dish)
}

// The "Past holding time" flag goes by this. outstaying.stet has what it's checked against.
pub fn Outlook.outstays(self) -> Bool { times_out(@loads) }

pub fn Outlook.last_load(self) -> Load { @loads[@loads.size - 1] }

pub fn Outlook.served(self) -> Int { @demand.total() }

// Returns the fewest minutes that any pan takes to empty, or none if none does.
pub fn Outlook.fastest(self) -> Int? {
  @loads.filter(load => load.ending == :emptied).map(load => load.minutes()).min()
}

// Returns the fastest pan that a runner couldn't keep up with. A last pan only counts if it's full.
pub fn Outlook.rushed_load(self) -> Load? {
  if @loads.size == 1 { return none }
  counted = @loads[..@loads.size - Int(@last_load().fill < @filling.capacity)]
  counted
    .filter(load => load.ending == :emptied and load.minutes() < shortest_refill)
    .min_by(load => load.minutes())
}

pub fn Outlook.is_rushed(self) -> Bool { @rushed_load() is not none }

// Returns the depth that needs the fewest refills without outstaying or being rushed, if any does.
pub fn Outlook.best_depth(self) -> Depth? {
  Depth.all.last_where(depth => @would_suit(@placed.slot.size, depth))
}

pub fn Outlook.suits_a_smaller_size(self) -> Bool {
  smaller = PanSize.all.filter(size => size.volumes[0] < @placed.slot.size.volumes[0])
  smaller.any(size => Depth.all.any(depth => @would_suit(size, depth)))
}

fn Outlook.would_suit(self, size: PanSize, depth: Depth) -> Bool {
  filling = Filling { ..@filling, capacity: portions_in(size, depth, @placed.pan.dish.portion) }
  trial = Outlook { ..self, filling, loads: schedule(@demand, filling, @limit, @early) }
  not trial.outstays() and not trial.is_rushed()
}

// Returns the portions that are left in whichever pan is out at this minute of the service.
pub fn Outlook.left_at(self, minute: Int) -> Size {
  last = @last_load()
  if last.ending == :timed_out and minute >= last.until { return 0 }
  replaced = @loads[..@loads.size - 1].filter(load => load.until <= minute)
  @loads[replaced.size].fill + replaced.sum(load => load.served) - @demand.taken[minute]
}
