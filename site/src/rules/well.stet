// One well of a counter. Its type keeps the two rules that no arrangement may break.
import json { Json }
import ./dish { Dish, Heat, has_unique_ids }
import ./fitting { Wish, fit }
import ./layout { Layout, Slot, layouts }
import ./sizes { Depth, PanSize }

pub data Pan { dish: Dish, depth: Depth }
pub data Request { pan: Pan, wish: Wish }
pub type Refusal = wrong_heat(Dish) | no_room

// `pans` has an entry for each of the layout's slots, where none stands for a blanking cover.
pub type Well {
  pub readonly heat: Heat,
  pub readonly layout: Layout,
  pub readonly pans: List<Pan?>,
}
  // A Layout fills a well exactly, so with one in every slot, the pans and covers do too.
  claim @pans.size == @layout.slots.size
  claim every entry in @pans {
    if entry is some(pan) { pan.dish.heat == @heat }
  }

pub Well is Json

pub fn Well.covered(heat: Heat) -> Well { Well { heat, layout: Layout.undivided(), pans: [none] } }

pub fn Well.is_empty(self) -> Bool { @pans.all(pan => pan is none) }

// Counts the pans that have this one's dish and depth.
pub spec fn Well.count_of(self, pan: Pan) -> Int { @pans.count(entry => entry == pan) }

// Whether this pan, or a cover if it's none, has just this size and position.
pub spec fn Well.has_at(self, slot: Slot, entry: Pan?) -> Bool {
  any index in 0..@pans.size { @layout.slots[index] == slot and @pans[index] == entry }
}

// Whether `added` and the pan that was at `index` have half of its place each, and nothing else has
// moved.
pub spec fn Well.is_divided_from(self, before: Well, index: Size, added: Pan) -> Bool {
  (every other, slot in before.layout.slots { other == index or @has_at(slot, before.pans[other]) })
    and any first in 0..@pans.size {
      any second in 0..@pans.size {
        before.layout.slots[index].is_halved_into(@layout.slots[first], @layout.slots[second])
          and @pans[first] == added
          and @pans[second] == before.pans[index]
      }
    }
}

// `seats` has the slot that each pan got, and `resized` has those that aren't the size it asked
// for.
pub data Refit { well: Well, seats: List<Size>, resized: List<Size> }

// Fits these pans into a well, with covers over the rest.
fn arrange(heat: Heat, requests: [Request]) -> Refit {
  claim if succeeds {
    result.well.heat == heat and result.seats.size == requests.size
  }

  claim if succeeds {
    every index, request in requests {
      result.well.pans.get(result.seats[index]) == some(some(request.pan))
    }
  }

  claim if succeeds {
    every pan: Pan {
      result.well.count_of(pan) == requests.count(request => request.pan == pan)
    }
  }

  if requests.first_where(request => request.pan.dish.heat != heat) is some(misfit) {
    fail Refusal.wrong_heat(misfit.pan.dish)
  }

  wishes = requests.map(request => request.wish)
  seating = fit(wishes) else fail Refusal.no_room
  var pans: List<Pan?> = List.filled(seating.layout.slots.size, none)
  for index, request in requests {
    invariant every later in index..requests.size { pans[seating.seats[later]] is none }
    invariant every pan: Pan {
      pans.count(entry => entry == pan) == requests[..index].count(it => it.pan == pan)
    }

    pans[seating.seats[index]] = request.pan
  }

  well = Well { heat, layout: seating.layout, pans }
  Refit { well, seats: seating.seats, resized: seating.resized(wishes) }
}

// Returns a well that's filled by these pans, which are in the order of a layout's slots.
pub fn Well.filled_with(heat: Heat, pans: [(Dish, PanSize, Depth)]) -> Well {
  sizes = pans.map(pan => pan.1)
  layout =
    layouts.first_where(it => it.slots.map(slot => slot.size) == sizes) else fail Refusal.no_room
  var well = Well { heat, layout, pans: List.filled(layout.slots.size, none) }
  for index, (dish, _, depth) in pans { well.fill(index, Pan { dish, depth }) }

  well
}

// Returns this well after the pans in some slots leave and others arrive. The slots that the new
// ones got come first in the list.
pub fn Well.refitted(self, leaving: [Int], arriving: [Request]) -> Refit {
  claim if succeeds {
    every pan: Pan {
      result.well.count_of(pan) + @count_in(leaving, pan)
        == @count_of(pan) + arriving.count(request => request.pan == pan)
    }
  }

  arrange(@heat, arriving + @residents(leaving))
}

pub spec fn Well.count_in(self, slots: [Int], pan: Pan) -> Int {
  range_list(0, @pans.size).count(index => slots.has(index) and @pans[index] == pan)
}

pub proof fn count_in_one(well: Well, slot: Int) {
  require 0 <= slot < well.pans.size
  claim every pan: Pan { well.count_in([slot], pan) == Int(well.pans[slot] == pan) }
}

pub proof fn count_in_two(well: Well, first: Int, second: Int) {
  require first != second
  claim every pan: Pan {
    well.count_in([first, second], pan)
      == well.count_in([first], pan) + well.count_in([second], pan)
  }
}

// Returns a request for each pan to stay as it is, apart from those in the slots `leaving`.
fn Well.residents(self, leaving: [Int]) -> List<Request> {
  claim every pan: Pan {
    result.count(request => request.pan == pan) + @count_in(leaving, pan) == @count_of(pan)
  }

  var requests = List<Request>()
  for index, slot in @layout.slots {
    invariant every pan: Pan {
      requests.count(request => request.pan == pan)
          + range_list(0, index).count(done => leaving.has(done) and @pans[done] == pan)
        == @pans[..index].count(entry => entry == pan)
    }

    if @pans[index] is some(pan) and not leaving.has(index) {
      requests.push(Request {
        pan,
        wish: Wish { size: slot.size, near: slot, priority: :resident },
      })
    }
  }

  requests
}

// Puts a pan in a slot, in place of the pan or the cover that's there.
pub fn Well.fill(edit self, index: Size, take pan: Pan) {
  claim fails == (pan.dish.heat != @heat)
  claim if fails { identical(self, old self) }
  claim if succeeds {
    @layout == old @layout and @pans == (old @pans).with_item_at(index, old pan)
  }

  if pan.dish.heat != @heat { fail Refusal.wrong_heat(pan.dish) }
  @pans[index] = pan
}

// Puts a pan in the front or left half of a slot. Returns the slot that has what was there.
pub fn Well.divide(edit self, index: Size, pan: Pan) -> Size {
  require index < @pans.size and @layout.slots[index].size.can_be_halved()
  claim fails == (pan.dish.heat != @heat) and @heat == old @heat
  claim if fails { identical(self, old self) }
  claim if succeeds {
    @pans.get(index) == some(some(pan)) and @is_divided_from(old self, index, pan)
  }

  claim if succeeds {
    every other: Pan { @count_of(other) == old @count_of(other) + Int(other == pan) }
  }

  if pan.dish.heat != @heat { fail Refusal.wrong_heat(pan.dish) }
  second = @layout.divide(index)
  @pans.insert(second, replace(edit @pans[index], pan))
  second
}

// Gives each pan the menu's version of its dish. If none suits this well, a cover replaces it.
pub fn Well.follow_menu(edit self, menu: [Dish]) {
  claim @follows(menu)
  claim if has_unique_ids(menu) { @keeps_pans_of(old self, menu) }
  claim if has_unique_ids(menu) and (old self).follows(menu) { self == old self }

  @pans = @pans.map(entry => updated(try entry, menu, @heat))
}

pub spec fn Well.follows(self, menu: [Dish]) -> Bool {
  every entry in @pans {
    if entry is some(pan) { menu.has(pan.dish) }
  }
}

// Whether each pan is still in its slot, at its depth, if the menu has its dish for this heat.
pub spec fn Well.keeps_pans_of(self, before: Well, menu: [Dish]) -> Bool {
  @layout == before.layout and @heat == before.heat and every index, entry in before.pans {
    every dish in menu {
      if entry is some(pan) and dish.id == pan.dish.id and dish.heat == @heat {
        @pans[index] == Pan { dish, depth: pan.depth }
      }
    }
  }
}

fn updated(pan: Pan, menu: [Dish], heat: Heat) -> Pan? {
  dish = try menu.first_where(it => it.id == pan.dish.id)
  if dish.heat == heat { Pan { dish, depth: pan.depth } } else { none }
}

// These two say the rules again, from the side of someone who looks into the well.
pub proof fn hot_and_cold_never_meet(well: Well, first: Size, second: Size) {
  require first < well.pans.size and second < well.pans.size
  claim if well.pans[first] is some(a) and well.pans[second] is some(b) {
    a.dish.heat == b.dish.heat
  }
}

pub proof fn no_steam_escapes(well: Well, column: Int, row: Int) {
  require 0 <= column < 6 and 0 <= row < 6
  claim any index in 0..well.pans.size { well.layout.slots[index].covers(column, row) }

  prove well.layout.slots.count(slot => slot.covers(column, row)) == 1
}
