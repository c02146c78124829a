// Text with formulas in it, which the browser typesets as MathML.
import ./tex { Formula, Piece }

pub view MathText(text: Str) {
  <span class="math-text">
    for i, piece in tex.pieces(text) key i { <TextPiece piece={piece}/> }
  </span>
}

view TextPiece(piece: Piece) {
  match piece {
    :prose(words) => "{words}"
    :formula(formula) => <math><Math formula={formula}/></math>
    :displayed(inner) => <span class="displayed"><TextPiece piece={inner}/></span>
  }
}

view Math(formula: Formula) {
  match formula {
    :letter(symbol) => <mi>{symbol}</mi>
    :digit(symbol) => <mn>{symbol}</mn>
    :operator(symbol) => <mo stretchy="false">{symbol}</mo>
    :bracket(symbol) => <mo stretchy="true" symmetric="true">{symbol}</mo>
    :function(name) => <mi class="function">{name}</mi>
    :words(words) => <mtext>{words}</mtext>
    :row(items) => <mrow>
      for i, item in items key i { <Math formula={item}/> }
    </mrow>
    :root(inner) => <msqrt><Math formula={inner}/></msqrt>
    :nth_root(index, inner) => <mroot><Math formula={inner}/><Math formula={index}/></mroot>
    :overline(inner) => <mrow class="overline"><Math formula={inner}/></mrow>
    :fraction(above, below) => <mfrac><Math formula={above}/><Math formula={below}/></mfrac>
    :binomial(above, below) => <mrow>
      <mo>"("</mo>
      <mfrac linethickness="0"><Math formula={above}/><Math formula={below}/></mfrac>
      <mo>")"</mo>
    </mrow>
    :scripts(base, below, above) => <msubsup>
      <Math formula={base}/>
      <Math formula={below}/>
      <Math formula={above}/>
    </msubsup>
    :grid(rows, is_centered) => <mtable class.flush={not is_centered}>
      for i, cells in rows key i {
        <mtr>
          for j, cell in cells key j { <mtd><Math formula={cell}/></mtd> }
        </mtr>
      }
    </mtable>
  }
}
