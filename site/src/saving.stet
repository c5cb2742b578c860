// Keeps the kitchen in the browser, where every tab shares it.
import storage
import widgets/toasts
import ./history
import ./plan
import ./rules/kitchen { Kitchen }
import ./rules/saved { SavedKitchen }
import ./samples { sample_kitchen }

type Overtaken {}

// A slot only writes a value that differs from its own, so its default is one that no kitchen is
// saved as. Otherwise a copy of the sample couldn't replace text that's unreadable.
fn nothing_saved() -> SavedKitchen { SavedKitchen { ..sample_kitchen(), dishes: [] } }

// The slot's own notice can be dismissed, and is then silent while later saves fail.
live slot =
  storage.slot("kitchen", nothing_saved(), shows_notice: false, on.outside_change: catch_up())

// The kitchen as it's read, before any mending, or the sample if there's none to read.
pub live unmended = @slot.found else sample_kitchen()

pub live mended_dishes = @unmended.mismatches()
pub live is_unreadable = @slot.is_unreadable
pub live is_unsaved = @slot.has_failed

// Returns false, and says why, if this would erase a save that this tab hadn't heard of.
pub fn save(changed: Kitchen) -> Bool {
  (seen, next) = (copy @slot.value, SavedKitchen(changed))
  @slot.change(newest => {
    if newest != seen { fail Overtaken {} }
    newest = copy next
  }) catch _ {
    toasts.show("Another tab has changed the kitchen. Check it, and try again.", kind: :warning)
    return false
  }

  true
}

pub fn accept_mending() { _ = save(plan.kitchen) }

// Another tab has saved. Undo would erase its change, and the current counter may be gone.
fn catch_up() {
  history.clear()
  plan.find_counter_again()
}
