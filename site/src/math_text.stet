// Text with formulas in it, which the browser typesets as MathML.
import browser
import icons { Icon }
import ./pieces { Reading }
import ./tex { Formula }

pub view MathText(text: Str) {
  var too_wide = Set<Int>()  // those pieces' positions

  // One observer serves all of a text's formulas, since a sheet may have thousands.
  fn watch_width(element: HTMLElement) {
    if element.query_selector("math") is none { return }
    ResizeObserver(_ => {
      found = too_wide_in(element)

      // The sign resizes the text, which the browser calls an error if it's done while it reports.
      _ = window.request_animation_frame(_ => @too_wide = found)
    }).observe(element)
  }

  <span class="math-text" key={text} on.mount={watch_width(element)}>
    for i, piece in pieces.split(text) key i {
      match piece {
        :prose(words) => "{words}"
        :inline(reading) => <ShownFormula
          reading={reading}
          position={i}
          is_too_wide={@too_wide.has(i)}
        />
        :displayed(reading) => <span class="displayed">
          <ShownFormula reading={reading} position={i} is_too_wide={@too_wide.has(i)}/>
        </span>
      }
    }
  </span>
}

fn too_wide_in(text: Element) -> Set<Int> {
  room = text.get_bounding_client_rect().width + 0.5
  var found = Set<Int>()
  for math in text.query_selector_all("math") {
    if math.get_bounding_client_rect().width > room {
      found.add(math.get_attribute("data-position")?.to_int() else panic("each has one"))
    }
  }

  found
}

view ShownFormula(reading: Reading, position: Int, is_too_wide: Bool) {
  match reading {
    :as_typed(source) => "{source}"

    // One that's too wide scrolls by itself. It says so, since a phone shows no scrollbar.
    :typeset(formula) => <span class="formula" class.too-wide={is_too_wide}>
      <span class="scroller"><math data-position={position}><Math formula={formula}/></math></span>
      if is_too_wide {
        <small class="more">
          "Scroll sideways for the whole formula"<Icon name={icons.chevrons_right}/>
        </small>
      }
    </span>
  }
}

view Math(formula: Formula) {
  match formula {
    :letter(symbol) => <mi>{symbol}</mi>
    :digit(symbol) => <mn>{symbol}</mn>
    :operator(symbol) => <mo stretchy="false">{symbol}</mo>
    :bracket(symbol) => <mo stretchy="true" symmetric="true">{symbol}</mo>
    :function(name) => <mi class="function">{name}</mi>
    :words(words) => <mtext>{words}</mtext>
    :row(items) => <mrow>
      for i, item in items key i { <Math formula={item}/> }
    </mrow>
    :root(inner) => <msqrt><Math formula={inner}/></msqrt>
    :nth_root(index, inner) => <mroot><Math formula={inner}/><Math formula={index}/></mroot>
    :overline(inner) => <mrow class="overline"><Math formula={inner}/></mrow>
    :fraction(above, below) => <mfrac><Math formula={above}/><Math formula={below}/></mfrac>
    :binomial(above, below) => <mrow>
      <mo>"("</mo>
      <mfrac linethickness="0"><Math formula={above}/><Math formula={below}/></mfrac>
      <mo>")"</mo>
    </mrow>
    :scripts(base, below, above) => <msubsup>
      <Math formula={base}/>
      <Math formula={below}/>
      <Math formula={above}/>
    </msubsup>
    :grid(rows, is_centered) => <mtable class.flush={not is_centered}>
      for i, cells in rows key i {
        <mtr>
          for j, cell in cells key j { <mtd><Math formula={cell}/></mtd> }
        </mtr>
      }
    </mtable>
  }
}
