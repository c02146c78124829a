import ./pieces

test "scripts may come in either order, and each takes one symbol or one group" {
  scripted = Formula.scripts(:letter("a"), :letter("n"), :digit("2"))
  expect read(each("a_n^2", "a^2_n", `a _{n} ^{2}`)) == some(scripted)
  expect read("a_n^23") == some(:row([scripted, :digit("3")]))
}

test "a command's arguments stay in order" {
  expect read(`\frac1{\sqrt2}`) == some(:fraction(:digit("1"), :root(:digit("2"))))
  expect read(`\binom nk`) == some(:binomial(:letter("n"), :letter("k")))
  expect read(each(`\mathbb{R}`, `\mathbb R`)) == some(:letter("ℝ"))
}

test "a script after a pair of growing brackets is on the whole pair" {
  pair = Formula.row([:bracket("("), :operator("→"), :bracket(")")])
  expect read(`\left(\rightarrow\right)^n`) == some(:scripts(pair, :row([]), :letter("n")))
}

test "a bar, a modulus and a root's index each take one symbol or one group" {
  (n, z) = (Formula.letter("n"), Formula.letter("z"))
  expect read(each(`\overline{z}n`, `\overline zn`)) == some(:row([:overline(z), n]))
  expect read(`\sqrt[3]{n}`) == some(:nth_root(:digit("3"), n))
  expect read(`\sqrt[nz]n`) == some(:nth_root(:row([n, z]), n))
  expect read(`\pmod{n}`) is some(:row([_, modulus, _])) and modulus == n
}

// Returns each row's cells. A cell's text is its letter, or else blank.
fn letters_in(source: Str) -> List<List<Text>> {
  some(:row([_, :grid(rows, _), ..])) = read(source) else panic("not a matrix")
  rows.map(cells => cells.map(cell => if cell is :letter(symbol) { symbol } else { "" }))
}

test "a matrix keeps its rows and columns, however it's spaced" {
  body = each(`a&b\\c&d`, `a & b \\ c & d \\`, "\n  a & b \\\\\n  c & d\n")
  name = each("pmatrix", "bmatrix", "vmatrix", "cases")
  expect letters_in("\\begin\{{name}}{body}\\end\{{name}}") == [["a", "b"], ["c", "d"]]
}

test "a matrix may have empty cells, short rows, a power and another matrix inside it" {
  expect letters_in(`\begin{pmatrix}&a\\b\\c&\end{pmatrix}`) == [["", "a"], ["b"], ["c", ""]]
  expect letters_in(`\begin{bmatrix}a&\begin{vmatrix}b\\c\end{vmatrix}\end{bmatrix}`) == [["a", ""]]
  expect read(`\begin{pmatrix}a\end{pmatrix}^n`) is some(:scripts(:row(_), _, _))
}

fn is_shown_as_typed(source: Str) -> Bool {
  typed: Text = "${source}$"
  pieces.split(typed) == [:prose(""), :inline(:as_typed(typed)), :prose("")]
}

test "a matrix that can't be read is shown as it was typed" {
  source = each(
    `\begin{pmatrix}1&2\\3&4`,
    `\begin{pmatrix}1&2\end{bmatrix}`,
    `\begin{pmatrix}1&2\end{pmatrix`,
    `\begin{array}1&2\end{array}`,
    `\begin{pmatrix}{1&2}\end{pmatrix}`,
    `\begin{pmatrix}1\\[2pt]2\end{pmatrix}`,
    `\begin{pmatrix}1\\*2\end{pmatrix}`,
    `1\\2`,
    `1\end{pmatrix}`,
  )

  expect is_shown_as_typed(source)
}

test "what can't be read is shown as it was typed" {
  too_deep = "{"\{".repeat(100)}x{"}".repeat(100)}"
  for source in [`\oint f`, `\frac{1}`, `x^`, `x^2^3`, `{x`, `x}`, `\sqrt[3{x}`, too_deep[..]] {
    expect is_shown_as_typed(source)
  }
}

test "no mix of TeX's parts makes it panic" (choices: List<u8>) {
  parts = [
    `{`, `}`, `^`, `_`, `\`, ` `, `x`, `é`, `\frac`, `\text`, `\left`, `\sqrt`, `\mathbb`, `[`, `]`,
    `&`, `\\`, `\begin`, `\begin{cases}`, `\end{cases}`, `\overline`, `\pmod`,
  ]

  _ = read(choices.map(choice => Text(parts[Int(choice) % parts.size])).join(""))
}

// ## Signs

// What TeX shows for each among a formula's signs, and in \text. It's blank where TeX shows an
// accent, drops the rest of the line or stops with an error.
table Token   | typed: Str | in_math: Str | in_text: Str | is_known: Bool {
  letter      | "x"        | "x"          | "x"          | true
  digit       | "7"        | "7"          | "7"          | true
  plus        | "+"        | "+"          | "+"          | true
  star        | "*"        | "*"          | "*"          | false
  tilde       | "~"        | " "          | " "          | true
  thin_space  | `\,`       | " "          | " "          | true
  word_space  | `\ `       | " "          | " "          | true
  dollar      | `\$`       | "$"          | "$"          | true
  percent     | `\%`       | "%"          | "%"          | true
  hash        | `\#`       | "#"          | "#"          | true
  ampersand   | `\&`       | "&"          | "&"          | true
  underscore  | `\_`       | "_"          | "_"          | true
  left_brace  | `\{`       | `{`          | `{`          | true
  right_brace | `\}`       | "}"          | "}"          | true
  similar     | `\sim `    | "∼"          | ""           | false
  group       | `{y}`      | "y"          | "y"          | false
  power       | "y^2"      | "y2"         | ""           | false
  index       | "y_2"      | "y2"         | ""           | false
  inner_math  | "$y$z"     | ""           | "yz"         | false
  accent      | `\~n`      | ""           | ""           | false
  comment     | "%"        | ""           | ""           | false
  parameter   | "#"        | ""           | ""           | false
  column      | `{&}`      | ""           | ""           | false
}

// Somewhere that tokens can go, at the @.
table Place | typed: Str                             | shown: Str | is_text: Bool {
  alone     | "@"                                    | "@"        | false
  text      | `\text{@}`                             | "@"        | true
  name      | `\operatorname{@}`                     | "@"        | false
  starred   | `\operatorname*{@}_n`                  | "@n"       | false
  exponent  | `e^{@}`                                | "e@"       | false
  fraction  | `\frac{@}{2}`                          | "@2"       | false
  root      | `\sqrt[3]{@}`                          | "3@"       | false
  bar       | `\overline{@}`                         | "@"        | false
  modulus   | `\pmod{@}`                             | " (mod @)" | false
  angled    | `\left<@\right>`                       | "⟨@⟩"      | false
  cell      | `\begin{pmatrix}1&@\\3&4\end{pmatrix}` | "(1@34)"   | false
  condition | `\begin{cases}1&\text{@}\end{cases}`   | `{1@`      | true
}

// Everything that a formula shows, in the order that it's typed, with any kind of space as " ".
fn signs_of(formula: Formula) -> Text {
  match formula {
    :letter(sign)
      | :digit(sign)
      | :operator(sign)
      | :bracket(sign)
      | :function(sign)
      | :words(sign) =>
        sign.chars.list().map(char => if char.is_space() { " " } else { "{char}" }).join("")
    :row(items) => items.map(signs_of).join("")
    :root(inner) | :overline(inner) => signs_of(inner)
    :nth_root(first, second) | :fraction(first, second) | :binomial(first, second) =>
      signs_of(first) + signs_of(second)
    :scripts(base, below, above) => signs_of(base) + signs_of(below) + signs_of(above)
    :grid(rows, _) => rows.flat_map(cells => cells.map(signs_of)).join("")
  }
}

fn check_signs(place: Place, tokens: [Token]) {
  typed = "$${place.typed.replace("@", tokens.map(it => Text(it.typed)).join(""))} $$"
  signs = tokens.map(it => Text(if place.is_text { it.in_text } else { it.in_math }))
  [_, :displayed(reading), _] = pieces.split(typed) else panic("it isn't one formula")
  if reading is :typeset(formula) {
    expect not signs.has("") and signs_of(formula) == place.shown.replace("@", signs.join(""))
  } else {
    expect reading == :as_typed(typed) and not tokens.all(it => it.is_known)
  }
}

test "each token has TeX's signs wherever it is, or its formula is shown as it was typed" {
  check_signs(each(Place.all), [each(Token.all)])
}

test "so has any run of tokens" (place: Place, tokens: List<Token>) { check_signs(place, tokens) }
