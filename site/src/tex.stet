// Reads one formula, in the TeX that's usual on a problem sheet.
import ./tex_symbols

pub type Formula =
  | letter(Text)
  | digit(Text)
  | operator(Text)
  | bracket(Text)  // one that grows to the height of what's beside it
  | function(Text)
  | words(Text)
  | row(List<Formula>)
  | root(Formula)
  | nth_root(index: Formula, inner: Formula)
  | overline(Formula)
  | fraction(above: Formula, below: Formula)
  | binomial(above: Formula, below: Formula)
  | scripts(base: Formula, below: Formula, above: Formula)
  | grid(rows: List<List<Formula>>, is_centered: Bool)

// Returns none if the formula has anything that this can't read, so that a student never sees a
// problem with a part missing.
pub fn read(source: Str) -> Formula? {
  var reader = Reader { chars: source.chars.list() }
  reader.row(until: "") catch _ { return none }
}

// TeX never shows one of these as itself.
fn is_special(char: Char) -> Bool {
  char is '\\' | '{' | '}' | '$' | '&' | '#' | '^' | '_' | '%' | '~'
}

// MathML would drop an ordinary space at either end of a text.
const space = "\u{a0}"

type Unreadable {}
type Reader { chars: List<Char>, position: Size = 0 }

fn Reader.peek(self) -> Char? { @chars.get(@position) }

fn Reader.next(edit self) -> Char {
  found = @peek() else fail Unreadable {}
  @position += 1
  found
}

fn Reader.run_of(edit self, is_wanted: fn(Char) -> Bool) -> Text {
  var run = ""
  while @peek() is some(found) and is_wanted(found) { run.push_char(@next()) }
  run
}

// Skips any spaces, and then `wanted` if it's next. An empty one stands for the formula's end.
fn Reader.eat(edit self, wanted: Str) -> Bool {
  _ = @run_of(found => found.is_space())
  if wanted.is_empty() { return @peek() is none }
  for i, expected in wanted.chars.list() {
    if @chars.get(@position + i) != expected { return false }
  }

  // \right isn't the start of \rightarrow, but a letter may follow the \\ that ends a row.
  is_word = wanted.starts_with(`\`) and wanted != `\\`
  if is_word and @chars.get(@position + wanted.size) is some('a'..='z') { return false }

  @position += wanted.size
  true
}

fn Reader.row(edit self, until: Str) -> Formula {
  var items = List<Formula>()
  while not @eat(until) { items.push(@atom_with_scripts()) }
  joined(items)
}

fn joined(take items: List<Formula>) -> Formula {
  if items.size == 1 { items.remove(0) } else { :row(items) }
}

fn Reader.atom_with_scripts(edit self) -> Formula {
  base = @atom()
  var below: Formula? = none, above: Formula? = none
  if @eat("_") { below = @atom() }
  if @eat("^") { above = @atom() }
  if below is none and @eat("_") { below = @atom() }
  if below is none and above is none { return base }
  :scripts(base, below else :row([]), above else :row([]))
}

fn Reader.atom(edit self) -> Formula {
  max_depth 30

  _ = @run_of(found => found.is_space())
  first = @next()
  match first {
    '{' => @row(until: "}")
    '\\' => @command()
    '~' => :words(space)
    _ if is_special(first) => fail Unreadable {}
    '0'..='9' | '.' => :digit("{first}")
    '-' => :operator("−")
    '\'' => :operator("′")
    '|' | '/' => :words("{first}")
    'a'..='z' | 'A'..='Z' | 'Α'..='ω' => :letter("{first}")
    else => :operator("{first}")
  }
}

// Reads what follows a backslash.
fn Reader.command(edit self) -> Formula {
  var name = @run_of(found => found is 'a'..='z' | 'A'..='Z')
  if name.is_empty() { name.push_char(@next()) }
  match name {
    "frac" | "dfrac" | "tfrac" => :fraction(@atom(), @atom())
    "binom" => :binomial(@atom(), @atom())
    "sqrt" => if @eat("[") { :nth_root(@row(until: "]"), @atom()) } else { :root(@atom()) }
    "overline" => :overline(@atom())
    "pmod" => :row([:words("\u{2002}(mod\u{a0}"), @atom(), :words(")")])
    "begin" => @environment(@braced_text())
    "text" => :words(@upright_text())
    "operatorname" => {
      _ = @eat("*")  // It only moves the scripts.
      :function(@upright_text())
    }
    "mathbb" => :letter(tex_symbols.number_set(@braced_text()) else fail Unreadable {})
    "left" => :row([@bracket(), @row(until: `\right`), @bracket()])
    else => tex_symbols.named(name) else fail Unreadable {}
  }
}

// Reads what follows \begin{name}.
fn Reader.environment(edit self, name: Str) -> Formula {
  rows = @grid_rows()
  if @braced_text() != name { fail Unreadable {} }
  match name {
    "pmatrix" => :row([:bracket("("), :grid(rows, true), :bracket(")")])
    "bmatrix" => :row([:bracket("["), :grid(rows, true), :bracket("]")])
    "vmatrix" => :row([:bracket("|"), :grid(rows, true), :bracket("|")])
    "cases" => :row([:bracket(`{`), :grid(rows, false)])
    else => fail Unreadable {}
  }
}

// Reads up to an \end, and past it.
fn Reader.grid_rows(edit self) -> List<List<Formula>> {
  var rows = List<List<Formula>>(), cells = List<Formula>(), items = List<Formula>()
  while not @eat(`\end`) {
    if @eat("&") {
      cells.push(joined(replace(edit items, [])))
    } else if @eat(`\\`) {
      // The length in \\[2pt], or the star in \\*, would be taken for part of the next row.
      if @peek() is some('[' | '*') { fail Unreadable {} }
      cells.push(joined(replace(edit items, [])))
      rows.push(replace(edit cells, []))
    } else {
      items.push(@atom_with_scripts())
    }
  }

  // A \\ after the last row doesn't begin another.
  if not cells.is_empty() or not items.is_empty() { rows.push(cells + [joined(items)]) }
  rows
}

fn Reader.bracket(edit self) -> Formula {
  match @atom() {
    :operator("<") => :bracket("⟨")
    :operator(">") => :bracket("⟩")
    :operator(sign) | :words(sign) => :bracket(sign)
    else => fail Unreadable {}
  }
}

// Reads what follows \text or \operatorname.
fn Reader.upright_text(edit self) -> Text {
  if not @eat(`{`) { return @upright_sign() }
  var text = ""
  while @peek() != '}' { text.add(@upright_sign()) }
  _ = @next()
  text
}

fn Reader.upright_sign(edit self) -> Text {
  first = @next()
  if first == '~' or first.is_space() { return space }
  if first == '\\' {
    return tex_symbols.escaped("{@next()}") else fail Unreadable {}
  }

  if is_special(first) { fail Unreadable {} }
  "{first}"
}

fn Reader.braced_text(edit self) -> Text {
  if not @eat(`{`) { return "{@next()}" }
  text = @run_of(found => found != '}')
  _ = @next()
  text
}
