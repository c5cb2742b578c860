// How dishes' names are compared.
import unicode

// This isn't white space to Unicode, but it's drawn as a gap.
const blank_braille = '\u{2800}'

// Returns the same text for two names that differ only in case, in their white space, or in
// characters that show nothing.
pub fn name_key(name: Str) -> Text {
  var shown = ""
  for char in name.chars {
    if char.is_space() or char == blank_braille {
      shown.push(' ')
    } else if not shows_nothing(char) {
      shown.push_char(char)
    }
  }

  unicode.name_key(unicode.words(shown).join(" "))
}

// The range has the marks that stand for an annotation or an embedded object.
fn shows_nothing(char: Char) -> Bool {
  unicode.is_default_ignorable(char)
    or unicode.category(char) == :control
    or char is '\u{fff9}'..='\u{fffc}'
}
