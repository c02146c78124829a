// Reads one formula, in the TeX that's usual on a problem sheet.
part tex_commands

pub type Formula =
  | letter(Text)
  | digit(Text)
  | operator(Text)
  | bracket(Text)  // one that grows to the height of what's beside it
  | function(Text)
  | words(Text)
  | row(List<Formula>)
  | root(Formula)
  | nth_root(index: Formula, inner: Formula)
  | overline(Formula)
  | fraction(above: Formula, below: Formula)
  | binomial(above: Formula, below: Formula)
  | scripts(base: Formula, below: Formula, above: Formula)
  | grid(rows: List<List<Formula>>, is_centered: Bool)

// Returns none if the formula has anything that this can't read, so that a student never sees a
// problem with a part missing.
pub fn read(source: Str) -> Formula? {
  var reader = Reader { chars: source.chars.list() }
  reader.whole_formula() catch _ { return none }
}

// TeX never shows one of these as itself.
fn is_special(char: Char) -> Bool {
  char is '\\' | '{' | '}' | '$' | '&' | '#' | '^' | '_' | '%' | '~'
}

type Unreadable {}
type Reader { chars: List<Char>, position: Size = 0 }

fn Reader.peek(self) -> Char? { @chars.get(@position) }

fn Reader.next(edit self) -> Char {
  found = @peek() else fail Unreadable {}
  @position += 1
  found
}

fn Reader.run_of(edit self, is_wanted: fn(Char) -> Bool) -> Text {
  var run = ""
  while @peek() is some(found) and is_wanted(found) { run.push_char(@next()) }
  run
}

fn Reader.skip_spaces(edit self) { _ = @run_of(found => found.is_space()) }

// Skips any spaces, and returns whether they were all that was left.
fn Reader.reaches_end(edit self) -> Bool {
  @skip_spaces()
  @peek() is none
}

// Skips any spaces, and then `wanted` if it's next.
fn Reader.eat(edit self, wanted: Str) -> Bool {
  @skip_spaces()
  for i, expected in wanted.chars.list() {
    if @chars.get(@position + i) != expected { return false }
  }

  // \right isn't the start of \rightarrow, but a letter may follow the \\ that ends a row.
  is_word = wanted.starts_with(`\`) and wanted != `\\`
  if is_word and @chars.get(@position + wanted.size) is some('a'..='z') { return false }

  @position += wanted.size
  true
}

fn Reader.whole_formula(edit self) -> Formula {
  var items = List<Formula>()
  while not @reaches_end() { items.push(@atom_with_scripts()) }
  joined(items)
}

fn Reader.row(edit self, until: Str) -> Formula {
  var items = List<Formula>()
  while not @eat(until) { items.push(@atom_with_scripts()) }
  joined(items)
}

fn joined(take items: List<Formula>) -> Formula {
  if items.size == 1 { items.remove(0) } else { :row(items) }
}

fn Reader.atom_with_scripts(edit self) -> Formula {
  base = @atom()
  var below: Formula? = none, above: Formula? = none
  if @eat("_") { below = @atom() }
  if @eat("^") { above = @atom() }
  if below is none and @eat("_") { below = @atom() }
  if below is none and above is none { return base }
  :scripts(base, below else :row([]), above else :row([]))
}

fn Reader.atom(edit self) -> Formula {
  max_depth 30

  @skip_spaces()
  first = @next()
  match first {
    '{' => @row(until: "}")
    '\\' => @command()
    '~' => :words(word_space)
    _ if is_special(first) => fail Unreadable {}
    '0'..='9' | '.' => :digit("{first}")
    '-' => :operator("−")
    '\'' => :operator("′")
    '|' | '/' => :words("{first}")
    'a'..='z' | 'A'..='Z' | 'Α'..='ω' => :letter("{first}")
    else => :operator("{first}")
  }
}
