// Whether food outstays its holding time, said in three ways. The page only runs `times_out`, by
// way of `Outlook.outstays`. The other two are never run: `schedule` is proved to agree with each,
// so they're kept apart from its code, and from each other.
import ./refills { Load }
import ./service { Demand }

// This goes by how the schedule says that each pan ended.
pub fn times_out(loads: [Load]) -> Bool { loads.any(load => load.ending == :timed_out) }

// This checks the endings, for either way of filling, by counting portions instead. It says whether
// a whole holding time after some pan went out, and before closing, students won't have taken all
// that it was given.
pub spec fn leaves_stale_food(loads: [Load], demand: Demand, limit: Int) -> Bool {
  any index, load in loads {
    load.from + limit < demand.closing()
      and demand.taken_by(load.from + limit) < loads[..index].sum(it => it.served) + load.fill
  }
}

// This checks the pans' times too, since it uses no schedule at all. It's only for a counter that's
// filled Full, where every pan gets the same `portions`.
pub spec fn full_pans_go_stale(demand: Demand, portions: Int, limit: Int, early: Int) -> Bool {
  any minute in -early..demand.closing() { is_same_pan_later(demand, portions, limit, minute) }
}

// Whether the pan that's out at this minute is still out a whole holding time later, before
// closing. If pans were only changed when empty, it would be number `taken / portions`. After the
// first, a pan only goes out if those before it don't meet the demand.
pub spec fn is_same_pan_later(demand: Demand, portions: Int, limit: Int, minute: Int) -> Bool {
  number = demand.taken_by(minute) / portions
  minute + limit < demand.closing()
    and number == demand.taken_by(minute + limit) / portions
    and (number == 0 or number * portions < demand.total())
}
