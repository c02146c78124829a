// Text with formulas in it, which the browser typesets as MathML.
import browser
import icons { Icon }
import ./tex { Formula, Piece }

pub view MathText(text: Str) {
  <span class="math-text">
    for i, piece in tex.pieces(text) key i { <TextPiece piece={piece}/> }
  </span>
}

view TextPiece(piece: Piece) {
  match piece {
    :prose(words) => "{words}"
    :formula(formula) => <Typeset formula={formula}/>
    :displayed(inner) => <span class="displayed"><TextPiece piece={inner}/></span>
  }
}

// A formula that's too wide scrolls by itself. It says so, since a phone shows no scrollbar.
view Typeset(formula: Formula) {
  var is_too_wide = false

  fn watch_width(frame: HTMLElement) {
    math = frame.query_selector("math") else panic("it's drawn with its frame")

    // The sign resizes the frame, which the browser calls an error if it's done while it reports.
    observer = ResizeObserver(_ => {
      is_wider = width_of(math) > width_of(frame) + 0.5
      _ = window.request_animation_frame(_ => @is_too_wide = is_wider)
    })

    observer.observe(frame)
    observer.observe(math)
  }

  <span class="formula" class.too-wide={@is_too_wide} on.mount={watch_width(element)}>
    <span class="scroller"><math><Math formula={formula}/></math></span>
    if @is_too_wide {
      <small class="more">"Scroll sideways for the whole formula"<Icon name={icons.chevrons_right}/></small>
    }
  </span>
}

fn width_of(element: Element) -> F64 { element.get_bounding_client_rect().width }

view Math(formula: Formula) {
  match formula {
    :letter(symbol) => <mi>{symbol}</mi>
    :digit(symbol) => <mn>{symbol}</mn>
    :operator(symbol) => <mo stretchy="false">{symbol}</mo>
    :bracket(symbol) => <mo stretchy="true" symmetric="true">{symbol}</mo>
    :function(name) => <mi class="function">{name}</mi>
    :words(words) => <mtext>{words}</mtext>
    :row(items) => <mrow>
      for i, item in items key i { <Math formula={item}/> }
    </mrow>
    :root(inner) => <msqrt><Math formula={inner}/></msqrt>
    :nth_root(index, inner) => <mroot><Math formula={inner}/><Math formula={index}/></mroot>
    :overline(inner) => <mrow class="overline"><Math formula={inner}/></mrow>
    :fraction(above, below) => <mfrac><Math formula={above}/><Math formula={below}/></mfrac>
    :binomial(above, below) => <mrow>
      <mo>"("</mo>
      <mfrac linethickness="0"><Math formula={above}/><Math formula={below}/></mfrac>
      <mo>")"</mo>
    </mrow>
    :scripts(base, below, above) => <msubsup>
      <Math formula={base}/>
      <Math formula={below}/>
      <Math formula={above}/>
    </msubsup>
    :grid(rows, is_centered) => <mtable class.flush={not is_centered}>
      for i, cells in rows key i {
        <mtr>
          for j, cell in cells key j { <mtd><Math formula={cell}/></mtd> }
        </mtr>
      }
    </mtable>
  }
}
