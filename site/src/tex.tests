test "formulas are found between dollar signs" {
  expect pieces(`Let $x \le \pi$.`)
    == [:prose("Let "), :formula(:row([:letter("x"), :operator("≤"), :letter("π")])), :prose(".")]
  expect pieces("$$x$$") == pieces("$x$")
}

test "scripts may come in either order, and each takes one symbol or one group" {
  scripted = Formula.scripts(:letter("a"), :letter("n"), :digit("2"))
  expect read_formula(each("a_n^2", "a^2_n", `a _{n} ^{2}`)) == :formula(scripted)
  expect read_formula("a_n^23") == :formula(:row([scripted, :digit("3")]))
}

test "a command's arguments stay in order" {
  expect read_formula(`\frac1{\sqrt2}`) == :formula(:fraction(:digit("1"), :root(:digit("2"))))
  expect read_formula(`\binom nk`) == :formula(:binomial(:letter("n"), :letter("k")))
  expect read_formula(each(`\mathbb{R}`, `\mathbb R`)) == :formula(:letter("ℝ"))
}

test "a script after a pair of growing brackets is on the whole pair" {
  pair = Formula.row([:bracket("("), :operator("→"), :bracket(")")])
  expect read_formula(`\left(\rightarrow\right)^n`)
    == :formula(:scripts(pair, :row([]), :letter("n")))
}

test "what can't be read is shown as it was typed" {
  too_deep = "{"\{".repeat(100)}x{"}".repeat(100)}"
  for source in [`\oint f`, `\frac{1}`, `x^`, `x^2^3`, `{x`, `x}`, `\sqrt[3]{x}`, too_deep[..]] {
    expect read_formula(source) == :prose("${source}$")
  }

  expect pieces("It costs $5.") == [:prose("It costs $5.")]
}

test "no mix of TeX's parts makes it panic" (choices: List<u8>) {
  parts = [`{`, `}`, `^`, `_`, `\`, ` `, `x`, `é`, `\frac`, `\text`, `\left`, `\sqrt`, `\mathbb`]
  _ = read_formula(choices.map(choice => Text(parts[Int(choice) % parts.size])).join(""))
}

test "an escaped dollar sign is money, and two formulas may touch" {
  (x, y) = (Piece.formula(:letter("x")), Piece.formula(:letter("y")))
  expect pieces(`Bet \$5 on $x$ to win \$20.`) == [:prose("Bet $5 on "), x, :prose(" to win $20.")]
  expect pieces("$x$$y$ or $x$$y$").has(:prose(" or "))
}

type Part = word | price | inline | displayed

test "any mix of words, prices and formulas is read as it was meant" (parts: List<Part>) {
  var typed = "", words = "", meant = List<Piece>()
  for part in parts {
    match part {
      :word => {
        typed.add("café ")
        words.add("café ")
      }
      :price => {
        typed.add(`\$5`)
        words.add("$5")
      }
      :inline | :displayed => {
        typed.add(if part == :inline { `$x\$$` } else { `$$x\$$$` })
        meant.push(:prose(replace(edit words, "")))
        meant.push(:formula(:row([:letter("x"), :words("$")])))
      }
    }
  }

  expect pieces(typed) == meant + [Piece.prose(words)]
}
