// What's in view: the kitchen, its current counter, and the place that's selected on that.
import widgets/toasts
import ./rules/counter { Place }
import ./rules/review { review }
import ./saving

// The current counter is the one with this id. The rest is only for when another tab removes it:
// `name` says which one has gone, and the counter that's then at `index` takes over.
data Bookmark { id: Text, name: Text, index: Size }

pub live kitchen = saving.unmended.kitchen()

var bookmark = bookmark_at(0)
pub var selection: Place? = none

pub live counter_index: Size =
  @kitchen.find_counter(@bookmark.id) else min(@bookmark.index, @kitchen.counters.size - 1)

pub live counter = @kitchen.counters[@counter_index]
pub live findings = review(@counter, @kitchen.holding)

pub fn show_counter(id: Str) {
  index = @kitchen.find_counter(id) else panic("there's no such counter")
  (@bookmark, @selection) = (bookmark_at(index), none)
}

fn bookmark_at(index: Size) -> Bookmark {
  Bookmark { id: @kitchen.counters[index].id, name: @kitchen.counters[index].name, index }
}

pub fn select(place: Place?) { @selection = place }

// This follows another tab's change. It clears the selection too, which may now be another pan.
pub fn find_counter_again() {
  if @counter.id != @bookmark.id { report_move(@bookmark.name, @counter.name) }
  show_counter(@counter.id)
}

// The notice stays until it's dismissed or replaced, since the supervisor is in the other tab.
action report_move(from: Text, to: Text) {
  restart if running

  text = "{from} was deleted or replaced, so this tab went to another counter, {to}."
  _ = await toasts.show_with_button(text, "OK", kind: :warning, duration: 0s)
}
