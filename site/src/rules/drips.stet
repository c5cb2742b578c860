// Which spoons pass over which dishes, and what they could drop into them.
import ./counter { Placed }
import ./dish { Allergen }
import ./spoon { Plate, passes_over }

// The worst comes first.
pub type Risk = allergen | diet | harmless

// The spoon of one pan can pass over another.
pub data Drip { from: Placed, over: Placed }

// Returns the allergens that the spoon carries and the dish below doesn't list.
pub fn Drip.allergens(self) -> List<Allergen> {
  claim every allergen: Allergen {
    result.has(allergen)
      == (@from.pan.dish.allergens.has(allergen) and not @over.pan.dish.allergens.has(allergen))
  }

  @from.pan.dish.allergens.filter(allergen => not @over.pan.dish.allergens.has(allergen))
}

pub fn Drip.breaks_diet(self) -> Bool { Int(@from.pan.dish.diet) > Int(@over.pan.dish.diet) }

pub fn Drip.risk(self) -> Risk {
  if not @allergens().is_empty() { :allergen } else if @breaks_diet() { :diet } else { :harmless }
}

pub fn crosses(from: Placed, over: Placed, plate: Plate) -> Bool {
  // No spoon reaches past the next well, and Rearrange asks this of a great many pairs.
  if (Int(from.place.well) - over.place.well).abs() > 1 { return false }
  from.place != over.place and passes_over(from.area(), plate.position(from.area()), over.area())
}

pub fn find_drips(pans: [Placed], plate: Plate) -> List<Drip> {
  claim every drip: Drip {
    if pans.has(drip.from) and pans.has(drip.over) and crosses(drip.from, drip.over, plate) {
      result.has(drip)
    }
  }

  var drips = List<Drip>()
  for index, from in pans {
    invariant every done in pans[..index] {
      every over in pans {
        if crosses(done, over, plate) { drips.has(Drip { from: done, over }) }
      }
    }

    drips += drips_from(from, pans, plate)
  }

  drips
}

fn drips_from(from: Placed, pans: [Placed], plate: Plate) -> List<Drip> {
  claim every over in pans {
    if crosses(from, over, plate) { result.has(Drip { from, over }) }
  }

  var drips = List<Drip>()
  for index, over in pans {
    invariant every done in pans[..index] {
      if crosses(from, done, plate) { drips.has(Drip { from, over: done }) }
    }

    if crosses(from, over, plate) { drips.push(Drip { from, over }) }
  }

  drips
}
