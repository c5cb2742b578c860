// Everything that the page has to say about an arrangement.
import ./counter { Counter, Place, Placed }
import ./dish { Allergen, Holding }
import ./drips { Drip, Risk, crosses, find_drips }
import ./outlook { Outlook, outlook_for }
import ./outstaying { full_pans_go_stale, leaves_stale_food }
import ./spoon { Spoonful, no_path_is_missed }

pub table FlagKind | title: Str          | is_about_safety: Bool {
  allergen         | "Allergen drip"     | true
  outstays         | "Past holding time" | true
  diet             | "Diet drip"         | false
  rushed           | "Empties fast"      | false
}

pub type Flag = allergen(Drip) | outstays(Outlook) | diet(Drip) | rushed(Outlook)

pub data Review { outlooks: List<Outlook>, drips: List<Drip>, flags: List<Flag> }

pub fn review(counter: Counter, holding: Holding) -> Review {
  claim result.outlooks.map(outlook => outlook.placed) == counter.pans()
  claim every outlook in result.outlooks { outlook.is_for(outlook.placed, counter, holding) }

  // So every pan has its own outlook, which is flagged if either check finds stale food in it.
  claim every outlook in result.outlooks {
    if leaves_stale_food(outlook.loads, outlook.demand, outlook.limit) {
      result.flags.has(:outstays(outlook))
    }
  }

  claim every outlook in result.outlooks {
    portions = outlook.filling.most()
    if counter.fill_rule == :full
        and full_pans_go_stale(outlook.demand, portions, outlook.limit, outlook.early) {
      result.flags.has(:outstays(outlook))
    }
  }

  claim every drip: Drip {
    if counter.has(drip.from)
        and counter.has(drip.over)
        and crosses(drip.from, drip.over, counter.plate) {
      drip.allergens().is_empty() or result.flags.has(:allergen(drip))
    }
  }

  pans = counter.pans()
  drips = find_drips(pans, counter.plate)
  outlooks = pans.map(placed => outlook_for(placed, counter, holding))
  Review { outlooks, drips, flags: flags_for(drips, outlooks) }
}

fn flags_for(drips: [Drip], outlooks: [Outlook]) -> List<Flag> {
  claim every drip in drips { drip.allergens().is_empty() or result.has(:allergen(drip)) }

  claim every outlook in outlooks {
    if outlook.outstays() { result.has(:outstays(outlook)) }
  }

  var flags = drips.filter(drip => drip.risk() == :allergen).map(drip => Flag.allergen(drip))
  flags += outlooks.filter(outlook => outlook.outstays()).map(outlook => Flag.outstays(outlook))
  flags += drips.filter(drip => drip.risk() == :diet).map(drip => Flag.diet(drip))
  flags + outlooks.filter(outlook => outlook.is_rushed()).map(outlook => Flag.rushed(outlook))
}

pub fn Review.outlook_at(self, place: Place) -> read Outlook? {
  @outlooks.first_where(outlook => outlook.placed.place == place)
}

// Returns the worst that a pan's spoon could do.
pub fn Review.risk_from(self, place: Place) -> Risk {
  risks = @drips.filter(drip => drip.from.place == place).map(drip => drip.risk())
  risks.min_by(risk => Int(risk)) else :harmless
}

// Returns the kinds of harm that the food in a pan could come to.
pub fn Review.marks_at(self, place: Place) -> List<FlagKind> {
  FlagKind.all.filter(kind => @flags.any(flag => flag.kind() == kind and flag.victim() == place))
}

pub fn Flag.kind(self) -> FlagKind {
  match self {
    :allergen(_) => :allergen
    :outstays(_) => :outstays
    :diet(_) => :diet
    :rushed(_) => :rushed
  }
}

fn Flag.victim(self) -> Place {
  match self {
    :allergen(drip) | :diet(drip) => drip.over.place
    :outstays(outlook) | :rushed(outlook) => outlook.placed.place
  }
}

// Returns the pan to change in order to clear this flag.
pub fn Flag.culprit(self) -> Placed {
  match self {
    :allergen(drip) | :diet(drip) => drip.from
    :outstays(outlook) | :rushed(outlook) => outlook.placed
  }
}

// If a spoonful, on its way to any part of the plate, is ever above a dish that lacks one of its
// allergens, a flag names both pans and that allergen.
pub proof fn every_allergen_drip_is_flagged(
  counter: Counter,
  holding: Holding,
  drip: Drip,
  spoonful: Spoonful,
  allergen: Allergen,
) {
  spec plate = counter.plate.position(drip.from.area())

  require counter.has(drip.from) and counter.has(drip.over)
  require drip.from.pan.dish.allergens.has(allergen)
    and not drip.over.pan.dish.allergens.has(allergen)
  require spoonful.is_from(drip.from.area()) and spoonful.lands_on_plate()
  require spoonful.is_over(plate, drip.over.area())

  claim if review(counter, holding) returns found {
    found.flags.has(:allergen(drip)) and drip.allergens().has(allergen)
  }

  no_path_is_missed(spoonful, drip.from.area(), plate, drip.over.area())
}
