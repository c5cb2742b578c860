// How dishes' names are compared.
import unicode

// Returns the same text for two names that a reader couldn't tell apart, or that differ in case.
pub fn name_key(name: Str) -> Text { unicode.name_key(name) }
