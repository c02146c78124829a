test "formulas are found between dollar signs" {
  formula = Formula.row([:letter("x"), :operator("≤"), :letter("π")])
  expect split(`Let $x \le \pi$.`) == [:prose("Let "), :inline(:typeset(formula)), :prose(".")]
  expect split("$$x$$") == [:prose(""), :displayed(:typeset(:letter("x"))), :prose("")]
}

test "a dollar sign with no partner leaves the text as it was typed" {
  expect split("It costs $5.") == [:prose("It costs $5.")]
}

test "an escaped dollar sign is money, and two formulas may touch" {
  (x, y) = (Piece.inline(:typeset(:letter("x"))), Piece.inline(:typeset(:letter("y"))))
  expect split(`Bet \$5 on $x$ to win \$20.`) == [:prose("Bet $5 on "), x, :prose(" to win $20.")]
  expect split("$x$$y$ or $x$$y$").has(:prose(" or "))
}

type Part = word | price | inline | displayed

test "any mix of words, prices and formulas is read as it was meant" (parts: List<Part>) {
  formula = Reading.typeset(:row([:letter("x"), :words("$")]))
  var typed = "", words = "", meant = List<Piece>()
  for part in parts {
    match part {
      :word => {
        typed.add("café ")
        words.add("café ")
      }
      :price => {
        typed.add(`\$5`)
        words.add("$5")
      }
      :inline => {
        typed.add(`$x\$$`)
        meant.push(:prose(replace(edit words, "")))
        meant.push(:inline(formula))
      }
      :displayed => {
        typed.add(`$$x\$$$`)
        meant.push(:prose(replace(edit words, "").trim_end()))
        meant.push(:displayed(formula))
      }
    }
  }

  expect split(typed) == meant + [Piece.prose(words)]
}

test "a formula with others inside its text is all shown as it was typed" {
  typed = `$1 \text{ if $m$ and $n$ are odd}$`
  expect split(typed) == [:prose(""), :inline(:as_typed(typed)), :prose("")]
}

test "a brace that's never closed doesn't stop the next formula from being typeset" {
  expect split(`${x$ or $y$`) == [
    :prose(""),
    :inline(:as_typed(`${x$`)),
    :prose(" or "),
    :inline(:typeset(:letter("y"))),
    :prose(""),
  ]
}
