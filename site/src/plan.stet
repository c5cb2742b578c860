// The saved kitchen, and the counter and the pan that are being worked on.
import storage
import ./rules/counter { Place }
import ./rules/review { review }
import ./samples { sample_kitchen }

live saved = storage.slot("kitchen", sample_kitchen())
var chosen_counter: Size = 0
pub var selection: Place? = none

pub live kitchen = @saved.value
pub live counter_index: Size = min(@chosen_counter, @kitchen.counters.size - 1)
pub live counter = @kitchen.counters[@counter_index]
pub live findings = review(@counter, @kitchen.holding)

pub fn choose_counter(index: Size) { (@chosen_counter, @selection) = (index, none) }

pub fn select(place: Place?) { @selection = place }
