// Makes changes to the current counter, and says so if one is refused or changes other pans.
import widgets/toasts
import ./history
import ./plan
import ./rules/counter { Counter, Outcome, Place, Placed }
import ./rules/dish { Dish }
import ./rules/rearranging { Search, risky_drips }
import ./rules/sizes { PanSize }
import ./rules/well { Pan, Refusal }
import ./words

pub fn add_dish(place: Place, dish: Dish) { apply(counter => counter.add_dish(place, dish)) }

pub fn move(placed: Placed, to: Place) { apply(counter => counter.move(placed, to)) }

pub fn resize(placed: Placed, size: PanSize) { apply(counter => counter.resize(placed, size)) }

pub fn replace_pan(place: Place, pan: Pan) {
  apply(counter => {
    counter.wells[place.well].fill(place.slot, pan)
    Outcome { landed: place }
  })
}

pub fn remove(place: Place) {
  if history.change_counter(counter => counter.remove(place)) { plan.select(none) }
}

// A new notice replaces the last. Only a toast with a button can be taken back, which it is when
// the action that's waiting for it is stopped.
action notify(text: Text, kind: toasts.Kind = :info) {
  restart if running

  _ = await toasts.show_with_button(text, "OK", kind: kind, duration: 5s)
}

// The pan that a change is about is then selected.
fn apply(change: fn(edit Counter) -> Outcome fails Refusal) {
  var counter = copy plan.counter
  outcome = change(edit counter) catch refusal {
    return notify(words.refusal_text(refusal), kind: :warning)
  }

  if not history.change_counter(it => it = copy counter) { return }
  report_sizes(counter.pans().filter(placed => outcome.resized.has(placed.place)))
  plan.select(outcome.landed)
}

fn report_sizes(resized: [Placed]) {
  changes = resized.map(placed => "{words.pan_name(placed)} is now a {placed.slot.size.mark} pan")
  if not changes.is_empty() { notify("To fit the well, {words.listed(changes)}.") }
}

pub action rearrange() {
  skip if running

  before = copy plan.counter
  var search = Search(before)
  while not search.is_done() {
    search.step()
    await sleep(1ms)

    // The supervisor's own change comes first.
    if plan.counter != before { return }
  }

  if search.best == before {
    return notify("No one move helps. Try a cover between the dishes, or another well.")
  }

  if not history.change_counter(it => it = copy search.best) { return }
  plan.select(none)
  (was, now) = (risky_drips(before), risky_drips(search.best))
  notify(
    "Allergen drips went from {was.0} to {now.0}, and diet drips from {was.1} to {now.1}.",
    kind: :success,
  )
}
