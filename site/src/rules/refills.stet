// The pans that follow one another through a slot, from opening to closing.
import ./service { Demand }

pub type Ending = emptied | timed_out | closed

// One pan's time on the counter, in minutes after opening, and how many portions it serves.
pub data Load { from: Int, until: Int, served: Int, ending: Ending }

// A pan is replaced by a full one when it's empty, or else when it reaches the holding time.
pub fn schedule(demand: Demand, portions: Int, limit: Int) -> List<Load> {
  require portions >= 1 and limit >= 1

  // The slot always has a pan, and no pan stays past the holding time.
  claim result.first()?.from == 0 and result.last()?.until == demand.closing()
  claim every index in 1..result.size { result[index].from == result[index - 1].until }
  claim every load in result { 0 <= load.until - load.from <= limit }
  claim if would_outstay(demand, portions, limit) { times_out(result) }

  var loads = List<Load>(), from = 0, served_before = 0
  while from < demand.closing() {
    // Until a pan times out, every pan has been eaten to the bottom, and none has outstayed.
    invariant times_out(loads) or from == demand.closing() or served_before == loads.size * portions
    invariant times_out(loads)
      or every minute in 0..from { not outstays(demand, portions, limit, minute) }

    load = next_load(demand, portions, limit, from, served_before)
    loads.push(load)
    from = load.until
    served_before += load.served
  }

  loads
}

fn next_load(demand: Demand, portions: Int, limit: Int, from: Int, served_before: Int) -> Load {
  deadline = min(from + limit, demand.closing())
  for minute in from..=deadline {
    if demand.taken[minute] >= served_before + portions {
      return Load { from, until: minute, served: portions, ending: :emptied }
    }
  }

  ending = if deadline == demand.closing() { Ending.closed } else { Ending.timed_out }
  Load { from, until: deadline, served: demand.taken[deadline] - served_before, ending }
}

pub fn times_out(loads: [Load]) -> Bool { loads.any(load => load.ending == :timed_out) }

// Says when food would outstay, without using the schedule. If pans were only changed when empty,
// the one that's out at any minute would be number `taken / portions`. Food outstays if that's
// still the same pan a whole holding time later, while the counter is open.
pub spec fn would_outstay(demand: Demand, portions: Int, limit: Int) -> Bool {
  any minute in 0..demand.closing() { outstays(demand, portions, limit, minute) }
}

spec fn outstays(demand: Demand, portions: Int, limit: Int, minute: Int) -> Bool {
  minute + limit < demand.closing()
    and demand.taken[minute] / portions == demand.taken[minute + limit] / portions
}
