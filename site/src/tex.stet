// Reads the TeX that's usual on a problem sheet. A formula that has anything else in it is left as
// it was typed, so that a student never sees a problem with a part missing.
import unicode
import ./tex_symbols

pub type Formula =
  | letter(Text)
  | digit(Text)
  | operator(Text)
  | bracket(Text)  // one that grows to the height of what's beside it
  | function(Text)
  | words(Text)
  | row(List<Formula>)
  | root(Formula)
  | nth_root(index: Formula, inner: Formula)
  | overline(Formula)
  | fraction(above: Formula, below: Formula)
  | binomial(above: Formula, below: Formula)
  | scripts(base: Formula, below: Formula, above: Formula)
  | grid(rows: List<List<Formula>>, is_centered: Bool)

// A `displayed` piece was between double dollar signs, and has a line of its own.
pub type Piece = prose(Text) | formula(Formula) | displayed(Piece)

// Splits a problem's text at its dollar signs. If one has no partner, it's all left as it was
// typed.
pub fn pieces(text: Str) -> List<Piece> {
  var found = List<Piece>(), rest = text
  loop {
    (before, after_words) = cut_unescaped(rest, "$")
    words = before.replace(`\$`, "$")
    opened = after_words else return found + [Piece.prose(words)]
    if opened.strip_prefix("$") is some(displayed) {
      // It breaks the line by itself, so a break that's typed beside it would be a blank line.
      (source, after_formula) = cut_formula(displayed, "$$")
      after = after_formula else return [:prose(text)]
      rest = unicode.split_prefix_where(after, char => char.is_space()).1
      found.push(:prose(unicode.split_suffix_where(words, char => char.is_space()).0))
      found.push(:displayed(read_formula(source, sign: "$$")))
    } else {
      (source, after_formula) = cut_formula(opened, "$")
      rest = after_formula else return [:prose(text)]
      found.push(:prose(words))
      found.push(read_formula(source))
    }
  }
}

// Like `cut_text`, but passes over whatever follows a backslash.
fn cut_unescaped(text: Str, sign: Str) -> (Str, Str?) {
  from text

  var at = 0
  while at < text.size {
    if text.bytes[at..].starts_with(sign) { return (text[..at], text[at + sign.size..]) }
    at += if text[at] == '\\' { 2 } else { 1 }
  }

  (text, none)
}

// A dollar sign inside braces, as in \text{if $n$ is odd}, only ends a formula that has no other
// end.
fn cut_formula(text: Str, sign: Str) -> (Str, Str?) {
  from text

  var at = 0, depth = 0
  while at < text.size {
    if depth <= 0 and text.bytes[at..].starts_with(sign) {
      return (text[..at], text[at + sign.size..])
    }

    if text[at] == '{' { depth += 1 }
    if text[at] == '}' { depth -= 1 }
    at += if text[at] == '\\' { 2 } else { 1 }
  }

  cut_unescaped(text, sign)
}

fn read_formula(source: Str, sign: Str = "$") -> Piece {
  var reader = Reader { chars: source.chars.list() }
  :formula(reader.row(until: "") catch _ { return :prose("{sign}{source}{sign}") })
}

// TeX never shows one of these as itself.
fn is_special(char: Char) -> Bool {
  char is '\\' | '{' | '}' | '$' | '&' | '#' | '^' | '_' | '%' | '~'
}

// MathML would drop an ordinary space at either end of a text.
const space = "\u{a0}"

type Unreadable {}
type Reader { chars: List<Char>, position: Size = 0 }

fn Reader.peek(self) -> Char? { @chars.get(@position) }

fn Reader.next(edit self) -> Char {
  found = @peek() else fail Unreadable {}
  @position += 1
  found
}

fn Reader.run_of(edit self, is_wanted: fn(Char) -> Bool) -> Text {
  var run = ""
  while @peek() is some(found) and is_wanted(found) { run.push_char(@next()) }
  run
}

// Skips any spaces, and then `wanted` if it's next. An empty one stands for the formula's end.
fn Reader.eat(edit self, wanted: Str) -> Bool {
  _ = @run_of(found => found.is_space())
  if wanted.is_empty() { return @peek() is none }
  for i, expected in wanted.chars.list() {
    if @chars.get(@position + i) != expected { return false }
  }

  // \right isn't the start of \rightarrow, but a letter may follow the \\ that ends a row.
  is_word = wanted.starts_with(`\`) and wanted != `\\`
  if is_word and @chars.get(@position + wanted.size) is some('a'..='z') { return false }

  @position += wanted.size
  true
}

fn Reader.row(edit self, until: Str) -> Formula {
  var items = List<Formula>()
  while not @eat(until) { items.push(@atom_with_scripts()) }
  joined(items)
}

fn joined(take items: List<Formula>) -> Formula {
  if items.size == 1 { items.remove(0) } else { :row(items) }
}

fn Reader.atom_with_scripts(edit self) -> Formula {
  base = @atom()
  var below: Formula? = none, above: Formula? = none
  if @eat("_") { below = @atom() }
  if @eat("^") { above = @atom() }
  if below is none and @eat("_") { below = @atom() }
  if below is none and above is none { return base }
  :scripts(base, below else :row([]), above else :row([]))
}

fn Reader.atom(edit self) -> Formula {
  max_depth 30

  _ = @run_of(found => found.is_space())
  first = @next()
  match first {
    '{' => @row(until: "}")
    '\\' => @command()
    '~' => :words(space)
    _ if is_special(first) => fail Unreadable {}
    '0'..='9' | '.' => :digit("{first}")
    '-' => :operator("−")
    '\'' => :operator("′")
    '|' | '/' => :words("{first}")
    'a'..='z' | 'A'..='Z' | 'Α'..='ω' => :letter("{first}")
    else => :operator("{first}")
  }
}

// Reads what follows a backslash.
fn Reader.command(edit self) -> Formula {
  var name = @run_of(found => found is 'a'..='z' | 'A'..='Z')
  if name.is_empty() { name.push_char(@next()) }
  match name {
    "frac" | "dfrac" | "tfrac" => :fraction(@atom(), @atom())
    "binom" => :binomial(@atom(), @atom())
    "sqrt" => if @eat("[") { :nth_root(@row(until: "]"), @atom()) } else { :root(@atom()) }
    "overline" => :overline(@atom())
    "pmod" => :row([:words("\u{2002}(mod\u{a0}"), @atom(), :words(")")])
    "begin" => @environment(@braced_text())
    "text" => :words(@upright_text())
    "operatorname" => {
      _ = @eat("*")  // It only moves the scripts.
      :function(@upright_text())
    }
    "mathbb" => :letter(tex_symbols.number_set(@braced_text()) else fail Unreadable {})
    "left" => :row([@bracket(), @row(until: `\right`), @bracket()])
    else => tex_symbols.named(name) else fail Unreadable {}
  }
}

// Reads what follows \begin{name}.
fn Reader.environment(edit self, name: Str) -> Formula {
  rows = @grid_rows()
  if @braced_text() != name { fail Unreadable {} }
  match name {
    "pmatrix" => :row([:bracket("("), :grid(rows, true), :bracket(")")])
    "bmatrix" => :row([:bracket("["), :grid(rows, true), :bracket("]")])
    "vmatrix" => :row([:bracket("|"), :grid(rows, true), :bracket("|")])
    "cases" => :row([:bracket(`{`), :grid(rows, false)])
    else => fail Unreadable {}
  }
}

// Reads up to an \end, and past it.
fn Reader.grid_rows(edit self) -> List<List<Formula>> {
  var rows = List<List<Formula>>(), cells = List<Formula>(), items = List<Formula>()
  while not @eat(`\end`) {
    if @eat("&") {
      cells.push(joined(replace(edit items, [])))
    } else if @eat(`\\`) {
      // The length in \\[2pt], or the star in \\*, would be taken for part of the next row.
      if @peek() is some('[' | '*') { fail Unreadable {} }
      cells.push(joined(replace(edit items, [])))
      rows.push(replace(edit cells, []))
    } else {
      items.push(@atom_with_scripts())
    }
  }

  // A \\ after the last row doesn't begin another.
  if not cells.is_empty() or not items.is_empty() { rows.push(cells + [joined(items)]) }
  rows
}

fn Reader.bracket(edit self) -> Formula {
  match @atom() {
    :operator("<") => :bracket("⟨")
    :operator(">") => :bracket("⟩")
    :operator(sign) | :words(sign) => :bracket(sign)
    else => fail Unreadable {}
  }
}

// Reads what follows \text or \operatorname.
fn Reader.upright_text(edit self) -> Text {
  if not @eat(`{`) { return @upright_sign() }
  var text = ""
  while @peek() != '}' { text.add(@upright_sign()) }
  _ = @next()
  text
}

fn Reader.upright_sign(edit self) -> Text {
  first = @next()
  if first == '~' or first.is_space() { return space }
  if first == '\\' {
    return tex_symbols.escaped("{@next()}") else fail Unreadable {}
  }

  if is_special(first) { fail Unreadable {} }
  "{first}"
}

fn Reader.braced_text(edit self) -> Text {
  if not @eat(`{`) { return "{@next()}" }
  text = @run_of(found => found != '}')
  _ = @next()
  text
}
