// Makes each change to the kitchen one step for Undo and Redo.
import extra/undo { History }
import ./plan
import ./rules/counter { Counter }
import ./rules/kitchen { Kitchen }
import ./saving

// The ids of the counters that were in view when a version was made, and when it was next changed.
// Redo goes to the first and Undo to the second, so that what they change is in view.
data InView { when_made: Text, when_changed: Text }
data Version { kitchen: Kitchen, in_view: InView }

var steps = History<Version>.new(max_steps: 200)
var in_view = in_view_now()

pub live can_undo = @steps.can_undo()
pub live can_redo = @steps.can_redo()

fn in_view_now() -> InView {
  InView { when_made: plan.counter.id, when_changed: plan.counter.id }
}

fn current_version() -> Version { Version { kitchen: plan.kitchen, in_view: @in_view } }

// Saves a change, if it's any. Returns false if another tab's came first.
pub fn change_kitchen(change: fn(edit Kitchen), then_show: Text? = none) -> Bool {
  var changed = copy plan.kitchen
  change(edit changed)
  changed == plan.kitchen or replace_kitchen(changed, then_show)
}

pub fn change_counter(change: fn(edit Counter)) -> Bool {
  var changed = copy plan.counter
  change(edit changed)
  change_kitchen(it => it.set_counter(changed))
}

// This saves even a kitchen that's just like the one shown, which the browser may not have.
// `then_show` is the id of the counter to go to.
pub fn replace_kitchen(changed: Kitchen, then_show: Text?) -> Bool {
  var before = current_version()
  before.in_view.when_changed = plan.counter.id
  if not saving.save(changed) { return false }
  if then_show is some(id) { plan.show_counter(id) }
  @steps.record(before)
  @in_view = in_view_now()
  true
}

pub fn undo() {
  var version = current_version()
  if @steps.undo(edit version) { restore(version, version.in_view.when_changed) }
}

pub fn redo() {
  var version = current_version()
  if @steps.redo(edit version) { restore(version, version.in_view.when_made) }
}

fn restore(version: Version, then_show: Str) {
  if not saving.save(version.kitchen) { return }
  @in_view = version.in_view
  plan.show_counter(then_show)
}

pub fn clear() { @steps.clear() }
