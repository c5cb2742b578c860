// Returns the characters that have a Unicode property.
fn chars_with(property: Str) -> List<Char> {
  ranges = unicode.property_ranges(property) else panic("there's no such property")
  var chars = List<Char>()
  for range in ranges.chunks(2) {
    for code in range[0]..=range[1] { chars.push(Char(code)) }
  }

  chars
}

// Chromium draws a blank Braille pattern as a gap.
fn spaces() -> List<Char> { chars_with("White_Space") + ['\u{2800}'] }

// Chromium draws nothing for the last four, which Unicode doesn't list as invisible.
fn unseen() -> List<Char> {
  chars_with("Default_Ignorable_Code_Point")
    + chars_with("Cc").filter(it => not it.is_space())
    + ['\u{fff9}', '\u{fffa}', '\u{fffb}', '\u{fffc}']
}

test "any run of white space is one space, and is nothing at either end" {
  for first in spaces() {
    expect name_key("Peanut{first}tofu") == "peanut tofu"
    for second in spaces() {
      expect name_key("{second}Peanut{first}{second}tofu{first}") == "peanut tofu"
    }
  }
}

test "a character that shows nothing counts for nothing, wherever it is" {
  for it in unseen() {
    expect name_key("{it} Cre{it}\u{300}me {it} br{it}ûlée {it}") == "crème brûlée"
  }
}

test "a letter, a digit, a sign or a gap between words still makes another name" {
  for code in 0x21..0x2000 {
    it = Char(code)
    if unicode.is_printable(it) and not unicode.is_default_ignorable(it) {
      expect name_key("Pea{it}nut") != name_key("Peanut")
      expect name_key("Pea{it}nut") != name_key("Pea nut")
    }
  }

  expect name_key("Pea nut") != name_key("Peanut")
}
