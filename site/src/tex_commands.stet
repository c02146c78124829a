// Every TeX command that's known, with the symbols and spaces that they stand for.
part of tex

// Reads what follows a backslash.
fn Reader.command(edit self) -> Formula {
  var name = @run_of(found => found is 'a'..='z' | 'A'..='Z')
  if name.is_empty() { name.push_char(@next()) }
  match name {
    "frac" | "dfrac" | "tfrac" => :fraction(@atom(), @atom())
    "binom" => :binomial(@atom(), @atom())
    "sqrt" => if @eat("[") { :nth_root(@row(until: "]"), @atom()) } else { :root(@atom()) }
    "overline" => :overline(@atom())
    "pmod" => :row([:words("{half_quad}(mod{word_space}"), @atom(), :words(")")])
    "begin" => @environment(@braced_text())
    "text" => :words(@upright_text())
    "operatorname" => {
      _ = @eat("*")  // It only moves the scripts.
      :function(@upright_text())
    }
    "mathbb" => :letter(look_up(number_sets, @braced_text()) else fail Unreadable {})
    "left" => :row([@bracket(), @row(until: `\right`), @bracket()])
    "|" => :words("‖")
    "quad" => :words(quad)
    else => symbol_named(name) else fail Unreadable {}
  }
}

// ## Commands that stand for one symbol, word or space

// None of these is an ordinary space, which MathML would drop at either end of a text.
const thin_space = "\u{2009}"
const word_space = "\u{a0}"
const half_quad = "\u{2002}"
const quad = "\u{2003}"

const letters = """
  alpha=α beta=β gamma=γ delta=δ epsilon=ϵ varepsilon=ε zeta=ζ eta=η theta=θ iota=ι kappa=κ
  lambda=λ mu=μ nu=ν xi=ξ pi=π rho=ρ sigma=σ tau=τ phi=ϕ varphi=φ chi=χ psi=ψ omega=ω
  Gamma=Γ Delta=Δ Theta=Θ Lambda=Λ Pi=Π Sigma=Σ Phi=Φ Psi=Ψ Omega=Ω
  infty=∞ emptyset=∅ partial=∂ nabla=∇ ell=ℓ aleph=ℵ dots=… ldots=… cdots=⋯ vdots=⋮ ddots=⋱
  """

const operators = """
  le=≤ leq=≤ ge=≥ geq=≥ ne=≠ neq=≠ approx=≈ equiv=≡ sim=∼ cong=≅ mid=∣ nmid=∤ perp=⊥
  in=∈ notin=∉ subset=⊂ subseteq=⊆ supset=⊃ supseteq=⊇ cup=∪ cap=∩ setminus=\u{2216}
  pm=± cdot=⋅ times=× circ=∘ oplus=⊕ otimes=⊗ sum=∑ prod=∏ int=∫ bigcup=⋃ bigcap=⋂
  to=→ rightarrow=→ mapsto=↦ Rightarrow=⇒ implies=⟹ Leftrightarrow=⇔ iff=⟺ colon=:
  forall=∀ exists=∃ neg=¬ land=∧ lor=∨
  langle=⟨ rangle=⟩ lfloor=⌊ rfloor=⌋ lceil=⌈ rceil=⌉ \{=\{ }=}
  """

const functions = """
  sin cos tan cot arcsin arccos arctan sinh cosh tanh exp log ln
  lim limsup liminf sup inf max min det dim ker deg gcd arg
  """

const number_sets = "N=ℕ Z=ℤ Q=ℚ R=ℝ C=ℂ F=𝔽 K=𝕂 P=ℙ E=𝔼"

fn symbol_named(name: Str) -> Formula? {
  if look_up(letters, name) is some(symbol) { return :letter(symbol) }
  if look_up(operators, name) is some(symbol) { return :operator(symbol) }
  if functions.words().list().has(name) { return :function(name) }
  :words(try escaped(name))
}

// The commands that work in \text too.
fn escaped(name: Str) -> Text? {
  match name {
    "$" | "%" | "#" | "&" | "_" | `{` | "}" => Text(name)
    "," | ";" | " " => thin_space
    else => none
  }
}

fn look_up(pairs: Str, name: Str) -> Text? {
  for pair in pairs.words() {
    if pair.strip_prefix("{name}=") is some(symbol) { return Text(symbol) }
  }

  none
}

// ## What follows a command

// Reads what follows \begin{name}.
fn Reader.environment(edit self, name: Str) -> Formula {
  rows = @grid_rows()
  if @braced_text() != name { fail Unreadable {} }
  match name {
    "pmatrix" => :row([:bracket("("), :grid(rows, true), :bracket(")")])
    "bmatrix" => :row([:bracket("["), :grid(rows, true), :bracket("]")])
    "vmatrix" => :row([:bracket("|"), :grid(rows, true), :bracket("|")])
    "cases" => :row([:bracket(`{`), :grid(rows, false)])
    else => fail Unreadable {}
  }
}

// Reads up to an \end, and past it.
fn Reader.grid_rows(edit self) -> List<List<Formula>> {
  var rows = List<List<Formula>>(), cells = List<Formula>(), items = List<Formula>()
  while not @eat(`\end`) {
    if @eat("&") {
      cells.push(joined(replace(edit items, [])))
    } else if @eat(`\\`) {
      // The length in \\[2pt], or the star in \\*, would be taken for part of the next row.
      if @peek() is some('[' | '*') { fail Unreadable {} }
      cells.push(joined(replace(edit items, [])))
      rows.push(replace(edit cells, []))
    } else {
      items.push(@atom_with_scripts())
    }
  }

  // A \\ after the last row doesn't begin another.
  if not cells.is_empty() or not items.is_empty() { rows.push(cells + [joined(items)]) }
  rows
}

fn Reader.bracket(edit self) -> Formula {
  match @atom() {
    :operator("<") => :bracket("⟨")
    :operator(">") => :bracket("⟩")
    :operator(sign) | :words(sign) => :bracket(sign)
    else => fail Unreadable {}
  }
}

// Reads what follows \text or \operatorname.
fn Reader.upright_text(edit self) -> Text {
  if not @eat(`{`) { return @upright_sign() }
  var text = ""
  while @peek() != '}' { text.add(@upright_sign()) }
  _ = @next()
  text
}

fn Reader.upright_sign(edit self) -> Text {
  first = @next()
  if first == '~' or first.is_space() { return word_space }
  if first == '\\' { return escaped("{@next()}") else fail Unreadable {} }

  if is_special(first) { fail Unreadable {} }
  "{first}"
}

fn Reader.braced_text(edit self) -> Text {
  if not @eat(`{`) { return "{@next()}" }
  text = @run_of(found => found != '}')
  _ = @next()
  text
}
