// What the staff have to fetch before a service, and do during it.
import ./bars { bars_for }
import ./counter { Counter, Placed }
import ./outlook { Outlook }
import ./sizes { Depth, PanSize }

pub type Equipment = pan(PanSize, Depth) | cover(PanSize) | short_bar | long_bar | spoon

// Fresh food never tops up old, so each refill takes a clean pan.
pub data Pull { equipment: Equipment, at_opening: Int, for_refills: Int = 0 }

pub fn pull_list(counter: Counter, outlooks: [Outlook]) -> List<Pull> {
  bars = counter.wells.flat_map(well => bars_for(well.layout))
  covers = counter.places().filter(place => counter.pan_at(place) is none)

  var pulls = PanSize.all.flat_map(size => Depth.all.map(depth => pans_of(size, depth, outlooks)))
  for size in PanSize.all {
    at_opening = covers.count(place => counter.slot_at(place)?.size == size)
    pulls.push(Pull { equipment: :cover(size), at_opening })
  }

  pulls.push(Pull { equipment: :short_bar, at_opening: bars.count(bar => bar is :short(_)) })
  pulls.push(Pull { equipment: :long_bar, at_opening: bars.count(bar => bar is :long) })
  pulls.push(Pull { equipment: :spoon, at_opening: outlooks.size })
  pulls.filter(pull => pull.at_opening > 0)
}

fn pans_of(size: PanSize, depth: Depth, outlooks: [Outlook]) -> Pull {
  alike = outlooks.filter(it => it.placed.slot.size == size and it.placed.pan.depth == depth)
  for_refills = alike.sum(outlook => outlook.loads.size - 1)
  Pull { equipment: :pan(size, depth), at_opening: alike.size, for_refills }
}

// A visit to a pan that's empty or at its holding time. `discarded` portions are thrown out. The
// new pan gets `fill` portions, and `serves` is how many of those are taken. Both are none if no
// pan goes out.
pub data Refill { minute: Int, placed: Placed, discarded: Int, fill: Int?, serves: Int? }

pub fn refills(outlooks: [Outlook]) -> List<Refill> {
  claim every index in 1..result.size { result[index - 1].minute <= result[index].minute }

  // Every change of pan and every discard is listed, and nothing else is.
  claim result.size == outlooks.sum(visit_count)
  claim every outlook in outlooks {
    every index in 0..outlook.loads.size {
      if needs_a_visit(outlook, index) {
        any refill in result { refill.ends(outlook, index) }
      }
    }
  }

  claim every refill in result {
    any outlook in outlooks {
      any index in 0..outlook.loads.size {
        needs_a_visit(outlook, index) and refill.ends(outlook, index)
      }
    }
  }

  outlooks.flat_map(refills_of).sorted_by(refill => refill.minute)
}

// Whether another load follows this one, or its time is up with food left before closing.
pub spec fn needs_a_visit(outlook: Outlook, index: Int) -> Bool {
  load = outlook.loads[index]
  index + 1 < outlook.loads.size
    or (load.served < load.fill and load.until < outlook.demand.closing())
}

pub spec fn visit_count(outlook: Outlook) -> Int {
  outlook.loads.size - 1 + Int(needs_a_visit(outlook, outlook.loads.size - 1))
}

// Whether this throws out what's left of the load at `index`, and puts out the next if there is
// one.
pub spec fn Refill.ends(self, outlook: Outlook, index: Int) -> Bool {
  @placed == outlook.placed
    and @minute == outlook.loads[index].until
    and @discarded + outlook.loads[index].served == outlook.loads[index].fill
    and @fill == outlook.loads.get(index + 1)?.fill
    and @serves == outlook.loads.get(index + 1)?.served
}

fn refills_of(outlook: Outlook) -> List<Refill> {
  claim result.size == visit_count(outlook)
  claim every index, refill in result { refill.ends(outlook, index) }

  count = outlook.loads.size - 1 + Int(outlook.last_load().ending == :timed_out)
  List.filled_by(count, index => {
    (spent, next) = (outlook.loads[index], outlook.loads.get(index + 1))
    Refill {
      minute: spent.until,
      placed: outlook.placed,
      discarded: spent.fill - spent.served,
      fill: next?.fill,
      serves: next?.served,
    }
  })
}
