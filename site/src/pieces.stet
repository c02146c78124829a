// Splits a problem's text at its dollar signs, into prose and formulas.
import unicode
import ./tex { Formula }

// A `displayed` formula was between double dollar signs, and has a line of its own.
pub type Piece = prose(Text) | inline(Reading) | displayed(Reading)

// A formula that can't be read is left as it was typed, with its dollar signs.
pub type Reading = typeset(Formula) | as_typed(Text)

// If a dollar sign has no partner, the whole text is left as it was typed.
pub fn split(text: Str) -> List<Piece> {
  var found = List<Piece>(), rest = text
  loop {
    (before, after_words) = cut_unescaped(rest, "$", skips_braces: false)
    words = before.replace(`\$`, "$")
    opened = after_words else return found + [Piece.prose(words)]
    if opened.strip_prefix("$") is some(displayed) {
      // It breaks the line by itself, so a break that's typed beside it would be a blank line.
      (source, after_formula) = cut_formula(displayed, "$$")
      after = after_formula else return [:prose(text)]
      rest = unicode.split_prefix_where(after, char => char.is_space()).1
      found.push(:prose(unicode.split_suffix_where(words, char => char.is_space()).0))
      found.push(:displayed(reading_of(source, "$$")))
    } else {
      (source, after_formula) = cut_formula(opened, "$")
      rest = after_formula else return [:prose(text)]
      found.push(:prose(words))
      found.push(:inline(reading_of(source, "$")))
    }
  }
}

fn reading_of(source: Str, sign: Str) -> Reading {
  :typeset(tex.read(source) else return :as_typed("{sign}{source}{sign}"))
}

// A dollar sign inside braces, as in \text{if $n$ is odd}, only ends a formula that has no other
// end.
fn cut_formula(text: Str, sign: Str) -> (Str, Str?) {
  from text

  (source, after) = cut_unescaped(text, sign, skips_braces: true)
  if after is none { return cut_unescaped(text, sign, skips_braces: false) }
  (source, after)
}

// Like `cut_text`, but passes over whatever follows a backslash.
fn cut_unescaped(text: Str, sign: Str, skips_braces: Bool) -> (Str, Str?) {
  from text

  var at = 0, depth = 0
  while at < text.size {
    is_skipped = skips_braces and depth > 0
    if not is_skipped and text.bytes[at..].starts_with(sign) {
      return (text[..at], text[at + sign.size..])
    }

    if text[at] == '{' { depth += 1 }
    if text[at] == '}' { depth -= 1 }
    at += if text[at] == '\\' { 2 } else { 1 }
  }

  (text, none)
}
