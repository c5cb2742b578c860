// A row of wells, and the changes that a supervisor makes to it. A change that's refused leaves the
// counter as it was.
import json { Json }
import ./dish { Dish, Name, Percent, has_unique_ids }
import ./fills { FillRule }
import ./fitting { Priority, Wish }
import ./layout { Slot }
import ./measures { Area, slot_area }
import ./service { Service }
import ./sizes { PanSize, cells }
import ./spoon { Plate }
import ./well { Pan, Refit, Refusal, Request, Well, count_in_one, count_in_two }

pub data Counter {
  id: Text = "",  // This is only empty outside a Kitchen, as in an older save.
  name: Name,
  wells: List<Well>,
  service: Service = Service {},
  plate: Plate = :ahead,
  fill_rule: FillRule = :full,
  spare: Percent = 10,
} where not wells.is_empty()

pub Counter is Json

pub data Place { well: Size, slot: Size }

// Wells are numbered from the student's left, and their slots are lettered from the front.
pub fn Place.label(self) -> Text { "{@well + 1}{Char(u8(Int('A') + @slot))}" }

// A pan, and where it is.
pub data Placed { key place: Place, slot: Slot, pan: Pan }

pub fn Placed.area(self) -> Area { slot_area(@place.well, @slot) }

fn Placed.request(self, near: Slot, priority: Priority) -> Request {
  Request { pan: @pan, wish: Wish { size: @slot.size, near, priority } }
}

pub fn Counter.slot_at(self, place: Place) -> Slot? {
  (try @wells.get(place.well)).layout.slots.get(place.slot)
}

// Returns none for a cover, or a place that isn't on this counter.
pub fn Counter.pan_at(self, place: Place) -> Placed? {
  spec is_on_counter = place.well < @wells.size and place.slot < @wells[place.well].pans.size

  claim if is_on_counter {
    result?.pan == @wells[place.well].pans[place.slot]
  } else {
    result is none
  }

  claim if result is some(found) {
    found.place == place and found.slot == @wells[place.well].layout.slots[place.slot]
  }

  slot = try @slot_at(place)
  Placed { place, slot, pan: try @wells[place.well].pans[place.slot] }
}

pub spec fn Counter.has(self, placed: Placed) -> Bool { @pan_at(placed.place) == placed }

pub fn Counter.places(self) -> List<Place> {
  claim every place: Place { result.has(place) == (@slot_at(place) is not none) }

  var places = List<Place>()
  for well in 0..@wells.size {
    spec before = places
    for slot in 0..@wells[well].pans.size {
      invariant every place: Place {
        places.has(place) == (before.has(place) or (place.well == well and place.slot < slot))
      }

      places.push(Place { well, slot })
    }
  }

  places
}

pub fn Counter.pans(self) -> List<Placed> {
  claim every placed: Placed { result.has(placed) == @has(placed) }

  @places().filter_map(place => @pan_at(place))
}

// Counts the pans that have this one's dish and depth.
pub spec fn Counter.count_of(self, pan: Pan) -> Int { @wells.sum(well => well.count_of(pan)) }

pub spec fn Counter.has_same_pans(self, other: Counter) -> Bool {
  every pan: Pan { @count_of(pan) == other.count_of(pan) }
}

// Whether nothing differs, apart from what's in these wells.
pub spec fn Counter.differs_only_in(self, before: Counter, changed: [Int]) -> Bool {
  self == Counter { ..before, wells: @wells }
    and @wells.size == before.wells.size
    and every index, well in before.wells {
      @wells[index].heat == well.heat and (changed.has(index) or @wells[index] == well)
    }
}

pub fn Counter.serves(self, id: Int) -> Bool {
  @wells.any(well => well.pans.any(pan => pan?.dish.id == id))
}

// Where a change put the pan that it's about, and which pans had to change size to fit.
pub data Outcome { landed: Place, resized: List<Place> = [] }

fn Outcome.new(well: Size, refit: Refit) -> Outcome {
  Outcome { landed: Place { well, slot: refit.seats[0] }, resized: resized_in(well, refit) }
}

fn resized_in(well: Size, refit: Refit) -> List<Place> {
  refit.resized.map(slot => Place { well, slot })
}

// Adds a dish in one of two ways. A pan that can be halved is divided where it stands. For a cover
// or a smaller pan, the whole well is fitted again.
pub fn Counter.add_dish(edit self, target: Place, dish: Dish) -> Outcome {
  spec added = Pan { dish, depth: :medium }

  claim if fails { identical(self, old self) }
  claim @differs_only_in(old self, [target.well])
  claim if succeeds {
    @pan_at(result.landed)?.pan == added
      and every pan: Pan { @count_of(pan) == old @count_of(pan) + Int(pan == added) }
  }

  // A pan of a third or more gives up half of its place, and nothing else moves.
  claim if (old self).pan_at(target) is some(host)
      and 3 * host.slot.size.columns * host.slot.size.rows >= cells * cells {
    succeeds == (dish.heat == host.pan.dish.heat)
      and (fails
        or @wells[target.well].is_divided_from(old @wells[target.well], target.slot, added))
  }

  slot = @slot_at(target) else panic("there's no such place")
  pan = Pan { dish, depth: :medium }
  if @pan_at(target) is none {
    @add_by_refitting(target.well, pan, slot.size, near: slot)
  } else if slot.size.can_be_halved() {
    @add_by_dividing(target, pan)
  } else {
    @add_by_refitting(target.well, pan, slot.size.next_smaller(), near: slot)
  }
}

// The new pan gets the front or left half of the place, and the pan that was there keeps the other.
fn Counter.add_by_dividing(edit self, target: Place, pan: Pan) -> Outcome {
  other_half = @wells[target.well].divide(target.slot, pan)
  Outcome { landed: target, resized: [Place { ..target, slot: other_half }] }
}

// The size and the position are only wishes. The new pan may get others, and any pan in the well
// may move or change size.
fn Counter.add_by_refitting(edit self, well: Size, pan: Pan, size: PanSize, near: Slot) -> Outcome {
  wish = Wish { size, near, priority: :newcomer }
  refit = @wells[well].refitted([], [Request { pan, wish }])
  @wells[well] = refit.well

  // The new pan had no size to change from.
  Outcome { landed, resized } = Outcome(well, refit)
  Outcome { landed, resized: resized.filter(place => place != landed) }
}

// The well's other pans change size too, if they have to.
pub fn Counter.resize(edit self, placed: Placed, size: PanSize) -> Outcome {
  require @pan_at(placed.place) == placed
  claim if fails { identical(self, old self) } else { @slot_at(result.landed)?.size == size }
  claim if succeeds { @pan_at(result.landed)?.pan == placed.pan }
  claim @differs_only_in(old self, [placed.place.well])
  claim @has_same_pans(old self)

  Place { well: index, slot: old_slot } = placed.place

  // Keeping the pan's front left corner leaves the spare room in few pieces.
  near = Slot { ..placed.slot, size }
  request = Request { pan: placed.pan, wish: Wish { size, near, priority: :chosen } }
  proof count_in_one(@wells[index], old_slot)
  refit = @wells[index].refitted([old_slot], [request])
  if refit.well.layout.slots[refit.seats[0]].size != size { fail Refusal.no_room }
  @wells[index] = refit.well
  Outcome(index, refit)
}

pub fn Counter.remove(edit self, place: Place) {
  require @slot_at(place) is not none
  claim @differs_only_in(old self, [place.well])
  claim every pan: Pan {
    @count_of(pan) == old @count_of(pan) - Int((old self).pan_at(place)?.pan == pan)
  }

  proof count_in_one(@wells[place.well], place.slot)
  refit = @wells[place.well].refitted([place.slot], []) catch _ { panic("the rest fitted before") }

  @wells[place.well] = refit.well
}

// Moves a pan onto a cover, or swaps it with the pan that's there.
pub fn Counter.move(edit self, mover: Placed, to: Place) -> Outcome {
  require @pan_at(mover.place) == mover
  claim if fails { identical(self, old self) }
  claim if succeeds {
    result.landed.well == to.well and @pan_at(result.landed)?.pan == mover.pan
  }

  claim @differs_only_in(old self, [mover.place.well, to.well])
  claim @has_same_pans(old self)

  from = mover.place
  if from == to { return Outcome { landed: to } }
  near = @slot_at(to) else panic("there's no such place")
  var returning = List<Request>()
  if @pan_at(to) is some(other) { returning.push(other.request(mover.slot, :newcomer)) }

  proof count_in_one(@wells[from.well], from.slot)
  proof count_in_one(@wells[to.well], to.slot)

  if from.well == to.well {
    proof count_in_two(@wells[to.well], from.slot, to.slot)
    refit =
      @wells[to.well].refitted([from.slot, to.slot], [mover.request(near, :chosen)] + returning)
    @wells[to.well] = refit.well
    return Outcome(to.well, refit)
  }

  target = @wells[to.well].refitted([to.slot], [mover.request(near, :newcomer)])
  source = @wells[from.well].refitted([from.slot], returning)
  @wells[from.well] = source.well
  @wells[to.well] = target.well
  var outcome = Outcome(to.well, target)
  outcome.resized += resized_in(from.well, source)
  outcome
}

pub fn Counter.follow_menu(edit self, menu: [Dish]) {
  claim @follows(menu)
  claim if has_unique_ids(menu) { @keeps_pans_of(old self, menu) }
  claim if has_unique_ids(menu) and (old self).follows(menu) { self == old self }

  for edit well in @wells { well.follow_menu(menu) }
}

// Whether every pan's dish is on the menu, alike in every field.
pub spec fn Counter.follows(self, menu: [Dish]) -> Bool {
  every well in @wells { well.follows(menu) }
}

pub spec fn Counter.keeps_pans_of(self, before: Counter, menu: [Dish]) -> Bool {
  self == Counter { ..before, wells: @wells }
    and @wells.size == before.wells.size
    and every index, well in before.wells { @wells[index].keeps_pans_of(well, menu) }
}
