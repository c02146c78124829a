// Students' names, as the tutor's sheet screen compares and shows them.
import unicode

// It's the same for names that differ only in case, extra spaces, how an accent was typed, or
// characters that show nothing.
pub fn key(name: Str) -> Text {
  // Braille's empty cell looks like a space, though Unicode doesn't call it one.
  visible = without(name, shows_nothing).replace("\u{2800}", " ")
  unicode.name_key(unicode.words(visible).join(" "))
}

// Leaves out the characters that reorder what follows them, which could disguise a name or garble
// the address beside it. Other invisible ones stay, since some scripts need them to join letters.
pub fn shown(name: Str) -> Text {
  without(name, char => char is '\u{202a}'..='\u{202e}' | '\u{2066}'..='\u{2069}')
}

fn shows_nothing(char: Char) -> Bool {
  unicode.is_default_ignorable(char)
    or (unicode.category(char) == :control and not char.is_space())
    or char is '\u{fff9}'..='\u{fffc}'  // These mark an annotation or an embedded object.
}

fn without(name: Str, is_unwanted: fn(Char) -> Bool) -> Text {
  var kept = ""
  for char in name.chars {
    if not is_unwanted(char) { kept.push_char(char) }
  }

  kept
}
