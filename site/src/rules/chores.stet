// What the staff have to fetch before a service, and do during it.
import ./bars { bars_for }
import ./counter { Counter, Placed }
import ./outlook { Outlook }
import ./sizes { Depth, PanSize }

pub type Equipment = pan(PanSize, Depth) | cover(PanSize) | short_bar | long_bar | spoon

// Fresh food never tops up old, so each refill takes a clean pan.
pub data Pull { equipment: Equipment, at_opening: Int, for_refills: Int = 0 }

pub fn pull_list(counter: Counter, outlooks: [Outlook]) -> List<Pull> {
  bars = counter.wells.flat_map(well => bars_for(well.layout))
  covers = counter.places().filter(place => counter.pan_at(place) is none)

  var pulls = PanSize.all.flat_map(size => Depth.all.map(depth => pans_of(size, depth, outlooks)))
  for size in PanSize.all {
    at_opening = covers.count(place => counter.slot_at(place)?.size == size)
    pulls.push(Pull { equipment: :cover(size), at_opening })
  }

  pulls.push(Pull { equipment: :short_bar, at_opening: bars.count(bar => bar is :short(_)) })
  pulls.push(Pull { equipment: :long_bar, at_opening: bars.count(bar => bar is :long) })
  pulls.push(Pull { equipment: :spoon, at_opening: outlooks.size })
  pulls.filter(pull => pull.at_opening > 0)
}

fn pans_of(size: PanSize, depth: Depth, outlooks: [Outlook]) -> Pull {
  alike = outlooks.filter(it => it.placed.slot.size == size and it.placed.pan.depth == depth)
  for_refills = alike.sum(outlook => outlook.loads.size - 1)
  Pull { equipment: :pan(size, depth), at_opening: alike.size, for_refills }
}

// A change of pan. `discarded` portions go with the old one, and the new one will serve `needed`.
pub data Refill { minute: Int, placed: Placed, discarded: Int, needed: Int }

pub fn refills(outlooks: [Outlook]) -> List<Refill> {
  claim every index in 1..result.size { result[index - 1].minute <= result[index].minute }

  // Every change of pan is listed, and nothing else is.
  claim result.size == outlooks.sum(outlook => outlook.loads.size - 1)
  claim every outlook in outlooks {
    every index in 1..outlook.loads.size {
      any refill in result { refill.brings(outlook, index) }
    }
  }

  claim every refill in result {
    any outlook in outlooks {
      any index in 1..outlook.loads.size { refill.brings(outlook, index) }
    }
  }

  outlooks.flat_map(refills_of).sorted_by(refill => refill.minute)
}

// Whether this takes off the load before `index`, with what's left in it, and puts that one out.
pub spec fn Refill.brings(self, outlook: Outlook, index: Int) -> Bool {
  @placed == outlook.placed
    and @minute == outlook.loads[index - 1].until
    and @discarded + outlook.loads[index - 1].served == outlook.portions
    and @needed == outlook.loads[index].served
}

fn refills_of(outlook: Outlook) -> List<Refill> {
  claim result.size == outlook.loads.size - 1
  claim every index, refill in result { refill.brings(outlook, index + 1) }

  List.filled_by(outlook.loads.size - 1, index => {
    (spent, fresh) = (outlook.loads[index], outlook.loads[index + 1])
    discarded = outlook.portions - spent.served
    Refill { minute: fresh.from, placed: outlook.placed, discarded, needed: fresh.served }
  })
}
