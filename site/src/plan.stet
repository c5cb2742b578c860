// The saved kitchen, and the counter and the pan that are being worked on.
import storage
import extra/undo { History }
import widgets/toasts
import ./rules/counter { Counter, Place }
import ./rules/kitchen { Kitchen }
import ./rules/review { review }
import ./rules/saved { SavedKitchen }
import ./samples { sample_kitchen }

// The current counter is the one with this id. If another tab removes it, `name` says which one has
// gone, and the counter that's then at `index` takes over.
data Bookmark { id: Text, name: Text, index: Size }

// The ids of the counters that were in view when a version was made, and when it was next changed.
// Redo goes to the first and Undo to the second, so that what they change is in view.
data InView { when_made: Text = "", when_changed: Text = "" }
data Version { kitchen: Kitchen, in_view: InView }

type Overtaken {}

// A slot only writes a value that differs from its own, so its default is one that no kitchen is
// saved as. Otherwise a copy of the sample couldn't replace text that's unreadable.
fn nothing_saved() -> SavedKitchen { SavedKitchen { ..sample_kitchen(), dishes: [] } }

// The slot's own notice can be dismissed, and is then silent while later saves fail.
live saved =
  storage.slot("kitchen", nothing_saved(), shows_notice: false, on.outside_change: start_afresh())

live stored = @saved.found else sample_kitchen()
pub live kitchen = @stored.kitchen()
var history = History<Version>.new(max_steps: 200)
var counters_in_view = InView {}
var bookmark = bookmark_at(0)
pub var selection: Place? = none

pub live counter_index: Size =
  @kitchen.find_counter(@bookmark.id) else min(@bookmark.index, @kitchen.counters.size - 1)

pub live counter = @kitchen.counters[@counter_index]
pub live findings = review(@counter, @kitchen.holding)
pub live is_unreadable = @saved.is_unreadable
pub live is_unsaved = @saved.has_failed
pub live mended_dishes = @stored.mismatches()
pub live can_undo = @history.can_undo()
pub live can_redo = @history.can_redo()

pub fn show_counter(id: Str) {
  index = @kitchen.find_counter(id) else panic("there's no such counter")
  (@bookmark, @selection) = (bookmark_at(index), none)
}

fn bookmark_at(index: Size) -> Bookmark {
  Bookmark { id: @kitchen.counters[index].id, name: @kitchen.counters[index].name, index }
}

pub fn select(place: Place?) { @selection = place }

// Saves a change, if it's any, as one step for Undo. Returns false if another tab's came first.
pub fn change_kitchen(change: fn(edit Kitchen), then_show: Text? = none) -> Bool {
  var changed = copy @kitchen
  change(edit changed)
  changed == @kitchen or replace_kitchen(changed, then_show)
}

// This saves even a kitchen that's just like the one shown, which the browser may not have.
pub fn replace_kitchen(changed: Kitchen, then_show: Text?) -> Bool {
  before = Version {
    kitchen: @kitchen,
    in_view: InView { ..@counters_in_view, when_changed: @counter.id },
  }

  if not save(changed) { return false }
  if then_show is some(id) { show_counter(id) }
  @history.record(before)
  @counters_in_view.when_made = @counter.id
  true
}

pub fn change_counter(change: fn(edit Counter)) -> Bool {
  var changed = copy @counter
  change(edit changed)
  change_kitchen(it => it.set_counter(changed))
}

pub fn accept_mending() { _ = save(@kitchen) }

pub fn undo() {
  var version = current_version()
  if @history.undo(edit version) { restore(version, version.in_view.when_changed) }
}

pub fn redo() {
  var version = current_version()
  if @history.redo(edit version) { restore(version, version.in_view.when_made) }
}

fn current_version() -> Version { Version { kitchen: @kitchen, in_view: @counters_in_view } }

fn restore(version: Version, then_show: Str) {
  if not save(version.kitchen) { return }
  @counters_in_view = version.in_view
  show_counter(then_show)
}

// Returns false, and says why, if this would erase a save that this tab hadn't heard of.
fn save(changed: Kitchen) -> Bool {
  (seen, next) = (copy @saved.value, SavedKitchen(changed))
  @saved.change(newest => {
    if newest != seen { fail Overtaken {} }
    newest = copy next
  }) catch _ {
    toasts.show("Another tab has changed the kitchen. Check it, and try again.", kind: :warning)
    return false
  }

  true
}

// After a change in another tab, Undo would erase that, and the selection may be another pan.
fn start_afresh() {
  @history.clear()
  if @counter.id != @bookmark.id { report_move(@bookmark.name, @counter.name) }
  show_counter(@counter.id)
}

// The notice stays until it's dismissed or replaced, since the supervisor is in the other tab.
action report_move(from: Text, to: Text) {
  restart if running

  text = "{from} was deleted or replaced, so this tab went to another counter, {to}."
  _ = await toasts.show_with_button(text, "OK", kind: :warning, duration: 0s)
}
