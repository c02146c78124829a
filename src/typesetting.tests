// Formulas, as a student's browser shows them.
import test_tabs { BoundingBox, BrowserTab, css }
import server/scenarios { wait }
import ../share/sheet_details { Statement }
import ./classroom { Classroom }
import ./main { play }

fn sheet_showing(statement: Str) -> BrowserTab {
  room = Classroom()
  sheet = room.add_sheet("Matrices", 1)
  room.reword(sheet, 1, statement)
  room.enroll("ann").open_tab("/sheets/{sheet}")
}

test "a matrix has its rows between its own kind of bracket" with scenarios, test_tabs {
  (name, left, right) = each(("pmatrix", "(", ")"), ("bmatrix", "[", "]"), ("vmatrix", "|", "|"))
  play(() => {
    tab = sheet_showing("$\\begin\{{name}}1&2\\\\3&4\\end\{{name}}$")
    expect tab.texts(css("mo[stretchy=true]")) == [left, right] and tab.count(css("mtr")) == 2
    expect tab.texts(css("mtr:first-child mtd")) == ["1", "2"]
    expect tab.texts(css("mtr:last-child mtd")) == ["3", "4"]
  })
}

test "a general matrix has dots across, down and along its diagonal" with scenarios, test_tabs {
  play(() => {
    tab = sheet_showing(
      `$\begin{pmatrix}a&\cdots&b\\\vdots&\ddots&\vdots\\c&\cdots&d\end{pmatrix}$`
    )

    expect tab.texts(css("mo[stretchy=true]")) == ["(", ")"] and tab.count(css("mtr")) == 3
    expect tab.texts(css("mtr:first-child mtd")) == ["a", "⋯", "b"]
    expect tab.texts(css("mtr:nth-child(2) mtd")) == ["⋮", "⋱", "⋮"]
    expect tab.texts(css("mtr:last-child mtd")) == ["c", "⋯", "d"]
  })
}

test "cases are lines behind one brace, which start at the same place" with scenarios, test_tabs {
  play(() => {
    tab = sheet_showing(`$|x|=\begin{cases}x&x\ge0\\-x&x<0\end{cases}$`)
    expect tab.texts(css("mo[stretchy=true]")) == [`{`]
    [first, second] = tab.bounding_boxes(css("mtd:first-child > *")) else panic("not two lines")
    expect first.x == second.x and first.y < second.y
    expect tab.bounding_box(css("mo[stretchy=true]")).height > second.y - first.y + second.height
  })
}

test "a bar, a modulus and a cube root are typeset, but not a matrix with no end"
    with scenarios, test_tabs {
  play(() => {
    unended = `$\begin{pmatrix}1&2\\3&4$`
    tab = sheet_showing(`$\overline{z}$, $a\equiv b\pmod{n}$, $\sqrt[3]{n}$, ` + unended)
    expect tab.count(css("math")) == 3 and tab.has_text(css(".math-text"), unended)
    expect tab.count(css(".overline > mi")) == 1
      and tab.has_text(css(".formula:nth-of-type(2)"), "(mod")
    expect tab.texts(css("mroot > :last-child")) == ["3"]
  })
}

// ## Lines

// Problem 1 has the first text, and so on.
fn Classroom.add_problems(self, statements: [Statement]) -> Text {
  sheet = @add_sheet("Algebra", statements.size)
  for i, statement in statements { @reword(sheet, i + 1, statement) }
  sheet
}

// The height of that problem's text, and where each of its formulas is in it, in whole pixels.
fn layout_of(tab: BrowserTab, number: Int) -> (F64, List<(F64, F64)>) {
  text = tab.bounding_boxes(css(".math-text"))[number - 1]
  formulas = tab.bounding_boxes(css("math")).filter(box => box.overlaps(text))
  (text.height.round(), formulas.map(box => ((box.x - text.x).round(), (box.y - text.y).round())))
}

test "two displayed equations have a line each, for a student and for the tutor"
    with scenarios, test_tabs {
  play(() => {
    room = Classroom()
    sheet = room.add_problems([
      "Solve the system\n$x+y=1$\n$2x-y=3$\nfor $x$ and $y$.",
      "Solve the system $$x+y=1$$ $$2x-y=3$$ for $x$ and $y$.",
      "Solve the system $$x+y=1$$$$2x-y=3$$ for $x$ and $y$.",
      "Solve the system\n$$x+y=1$$\n$$2x-y=3$$\nfor $x$ and $y$.",
    ])

    for tab in [room.enroll("ann"), room.tutor].map(it => it.open_tab("/sheets/{sheet}")) {
      four_lines = layout_of(tab, 1)
      [first, second, x, y] = four_lines.1 else panic("not four formulas")
      expect first.1 < second.1 < x.1 and x.1 == y.1
      for number in 2..=4 { expect layout_of(tab, number) == four_lines }
    }
  })
}

// `plainly` shows the same line with no double dollar signs.
table Line | typed: Str     | plainly: Str      | is_displayed: Bool {
  words    | "Solve it."    | "Solve it."       | false
  sentence | "Let $x=1$ be" | "Let $x=1$ be"    | false
  inline   | "$y=2$"        | "$y=2$"           | false
  equation | "$$x+y=1$$"    | "$x+y=1$"         | true
  spread   | "$$\nx=3\n$$"  | "$x=3$"           | true
  unknown  | `$$\oint f$$`  | `\$\$\oint f\$\$` | true
}

table Gap   | typed: Str {
  nothing   | ""
  space     | " "
  no_break  | "\u{a0}"
  newline   | "\n"
  indented  | " \r\n\t "
  paragraph | "\n\n"
}

type Lines = List<(Line, Gap)> where it.size <= 8

test "a displayed formula is on a line of its own, whatever is typed around it" (drawn: Lines)
    with scenarios, test_tabs {
  set_time_limit(5m)
  var typed = "", plainly = ""
  for i, (line, gap) in drawn {
    is_beside_one = line.is_displayed or drawn.get(i + 1)?.0.is_displayed == true
    typed.add("{line.typed}{if is_beside_one { gap.typed } else { "\n" }}")
    plainly.add("{line.plainly}\n")
  }

  play(() => {
    room = Classroom()
    sheet = room.add_problems(["{typed}$z$ ends it.", "{plainly}$z$ ends it."])
    tab = room.tutor.open_tab("/sheets/{sheet}")
    expect layout_of(tab, 1) == layout_of(tab, 2)
    expect tab.texts(css(".math-text")).map(it => it.replace(" ", "")) is [shown, meant]
      and shown == meant
  })
}

// ## Signs

test "a tilde is a space in a formula, and stays as it was typed outside one"
    with scenarios, test_tabs {
  play(() => {
    room = Classroom()
    sheet = room.add_problems([
      `Is $\forall x~\exists y~(x<y)$ true in $\mathbb N$?`,
      `$x \equiv 3~(\text{mod}~7)$`,
      `$\text{for~all}~n$`,
      `About ~5 pairs have $a\sim b$`,
    ])

    for tab in [room.enroll("ann"), room.tutor].map(it => it.open_tab("/sheets/{sheet}")) {
      expect tab.texts(css("math")) == ["∀x ∃y (x<y)", "ℕ", "x≡3 (mod 7)", "for all n", "a∼b"]
      expect tab.texts(css(".math-text"))[3] == "About ~5 pairs have a ∼ b"

      // The five spaces, "mod" and "for all" all take up room.
      expect tab.bounding_boxes(css("mtext")).count(box => box.width > 3.0) == 7
    }
  })
}

// ## Formulas that are too wide

const more = "Scroll sideways for the whole formula"
const cubes = `$1^3+2^3+3^3+4^3+5^3+6^3+7^3+\dots+n^3=(1+2+\dots+n)^2$`

const wide_matrix =
  `$\begin{pmatrix}101&102&103&104&105&106&107&108&109&110\\1&2&3&4&5&6&7&8&9&10\end{pmatrix}$`

fn right_of(box: BoundingBox) -> F64 { box.x + box.width }

// The screen has one text, with one formula.
fn is_end_in_view(tab: BrowserTab) -> Bool {
  right_of(tab.bounding_box(css("math > *"))) <= right_of(tab.bounding_box(css(".math-text"))) + 1.0
}

test "on a phone, a long formula says that there's more, and can be read to its end"
    with scenarios, test_tabs {
  statement = each("Prove that {cubes} holds.", "Find the rank of {wide_matrix}.")
  play(() => {
    phone = sheet_showing(statement)
    phone.resize(390, 800)
    wait(100ms)
    expect not is_end_in_view(phone) and phone.has_text(css(".math-text"), more)
    expect not phone.overflows_horizontally(css("html"))

    start = phone.bounding_box(css(".math-text"))
    formula = phone.bounding_box(css("math"))
    y = formula.y + formula.height / 2.0 - start.y
    for _ in 0..3 {
      phone.finger_down(css(".math-text"), 250.0, y)
      phone.finger_move(css(".math-text"), 10.0, y)
      phone.finger_up()
    }

    expect is_end_in_view(phone) and not phone.is_checked("Problem 1")
    if statement.contains("matrix") {
      expect phone.count(css("mtr")) == 2 and phone.count(css("mtr:last-child mtd")) == 10
      cells = phone.bounding_boxes(css("mtd"))
      expect cells.count(it => it.y == cells[0].y) == 10
        and cells.count(it => it.y == cells[10].y) == 10
    }
  })
}

test "on a phone, a formula that fits has no sign" with scenarios, test_tabs {
  play(() => {
    phone = sheet_showing("$x+y=1$")
    phone.resize(390, 800)
    wait(100ms)
    expect is_end_in_view(phone) and not phone.has_text(css(".math-text"), more)
  })
}

type Screen = student | tutor | form

test "a formula has the sign just while it doesn't fit, as its text and the window change"
    with scenarios, test_tabs {
  set_time_limit(5m)
  (screen, sign) = (each(Screen.all), each("$", "$$"))
  play(() => {
    room = Classroom()
    sheet = room.add_problems([""])
    viewer = if screen == :student { room.enroll("ann") } else { copy room.tutor }
    tab = viewer.open_tab(if screen == :form { "/sheets/{sheet}/edit" } else { "/sheets/{sheet}" })
    for terms in [1, 40, 2, 4, 5, 6, 7, 8, 9, 10, 11, 15, 20, 30] {
      // It has no letters, since a test's browser only slants them while the test measures.
      statement: Statement = "So {sign}{"1+".repeat(terms)}1{sign}."
      if screen == :form {
        tab.type("Text in row 1", statement)
      } else {
        room.reword(sheet, 1, statement)
      }

      wait(2s)
      check_sign(tab)
      for width in [320, 1280, 700, 390] {
        tab.resize(width, 800)
        wait(100ms)
        check_sign(tab)
      }
    }
  })
}

fn check_sign(tab: BrowserTab) {
  expect tab.has_text(css(".math-text"), more) == not is_end_in_view(tab)
  expect right_of(tab.bounding_box(css(".math-text"))) <= right_of(tab.bounding_box(css("main")))
  expect not tab.overflows_horizontally(css("html"))
}
