// Formulas, as a student's browser shows them.
import test_tabs { BrowserTab, css }
import server/scenarios
import ./classroom { Classroom }
import ./main { play }

fn sheet_showing(statement: Str) -> BrowserTab {
  room = Classroom()
  sheet = room.add_sheet("Matrices", 1)
  room.reword(sheet, 1, statement)
  room.enroll("ann").open_tab("/sheets/{sheet}")
}

test "a matrix has its rows between its own kind of bracket" with scenarios, test_tabs {
  (name, left, right) = each(("pmatrix", "(", ")"), ("bmatrix", "[", "]"), ("vmatrix", "|", "|"))
  play(() => {
    tab = sheet_showing("$\\begin\{{name}}1&2\\\\3&4\\end\{{name}}$")
    expect tab.texts(css("mo[stretchy=true]")) == [left, right] and tab.count(css("mtr")) == 2
    expect tab.texts(css("mtr:first-child mtd")) == ["1", "2"]
    expect tab.texts(css("mtr:last-child mtd")) == ["3", "4"]
  })
}

test "a general matrix has dots across, down and along its diagonal" with scenarios, test_tabs {
  play(() => {
    tab = sheet_showing(
      `$\begin{pmatrix}a&\cdots&b\\\vdots&\ddots&\vdots\\c&\cdots&d\end{pmatrix}$`
    )

    expect tab.texts(css("mo[stretchy=true]")) == ["(", ")"] and tab.count(css("mtr")) == 3
    expect tab.texts(css("mtr:first-child mtd")) == ["a", "⋯", "b"]
    expect tab.texts(css("mtr:nth-child(2) mtd")) == ["⋮", "⋱", "⋮"]
    expect tab.texts(css("mtr:last-child mtd")) == ["c", "⋯", "d"]
  })
}

test "cases are lines behind one brace, which start at the same place" with scenarios, test_tabs {
  play(() => {
    tab = sheet_showing(`$|x|=\begin{cases}x&x\ge0\\-x&x<0\end{cases}$`)
    expect tab.texts(css("mo[stretchy=true]")) == [`{`]
    [first, second] = tab.bounding_boxes(css("mtd:first-child > *")) else panic("not two lines")
    expect first.x == second.x and first.y < second.y
    expect tab.bounding_box(css("mo[stretchy=true]")).height > second.y - first.y + second.height
  })
}

test "a bar, a modulus and a cube root are typeset, but not a matrix with no end"
    with scenarios, test_tabs {
  play(() => {
    unended = `$\begin{pmatrix}1&2\\3&4$`
    tab = sheet_showing(`$\overline{z}$, $a\equiv b\pmod{n}$, $\sqrt[3]{n}$, ` + unended)
    expect tab.count(css("math")) == 3 and tab.has_text(css(".math-text"), unended)
    expect tab.count(css(".overline > mi")) == 1
      and tab.has_text(css("math:nth-of-type(2)"), "(mod")
    expect tab.texts(css("mroot > :last-child")) == ["3"]
  })
}
