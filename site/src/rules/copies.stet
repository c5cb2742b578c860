// A kitchen as a file that the supervisor keeps. It's in the format of the browser's own copy, but
// is never mended, since refusing a file costs nobody their kitchen.
import json
import ./kitchen { Kitchen }
import ./saved { SavedKitchen, saving_changes_nothing }

// `mismatched` names the dishes that the pans and the menu disagree about.
pub type CopyRefusal = unreadable | mismatched(List<Text>)

pub fn write_copy(kitchen: Kitchen) -> Text { json.encode(SavedKitchen(kitchen)) }

pub fn read_copy(file: [u8]) -> Kitchen {
  // What's opened is just what the file says, with an id for any counter that needs one.
  claim if succeeds {
    json.decode_strict<SavedKitchen>(file) returns saved
      and saved.with_ids() == SavedKitchen(result)
  }

  // A lenient reader would skip a misspelled "allergens", and so list none.
  saved = json.decode_strict<SavedKitchen>(file) catch _ { fail CopyRefusal.unreadable }
  kitchen = saved.kitchen()
  if SavedKitchen(kitchen) == saved.with_ids() { return kitchen }
  names = saved.mismatches()
  fail if names.is_empty() { CopyRefusal.unreadable } else { CopyRefusal.mismatched(names) }
}

pub proof fn a_copy_opens_as_it_was_saved(kitchen: Kitchen) {
  claim read_copy(write_copy(kitchen)) == kitchen

  saving_changes_nothing(kitchen)
}
