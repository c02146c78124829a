// The TeX commands that stand for one symbol or word.
import ./tex { Formula }

const letters = """
  alpha=α beta=β gamma=γ delta=δ epsilon=ϵ varepsilon=ε zeta=ζ eta=η theta=θ iota=ι kappa=κ
  lambda=λ mu=μ nu=ν xi=ξ pi=π rho=ρ sigma=σ tau=τ phi=ϕ varphi=φ chi=χ psi=ψ omega=ω
  Gamma=Γ Delta=Δ Theta=Θ Lambda=Λ Pi=Π Sigma=Σ Phi=Φ Psi=Ψ Omega=Ω
  infty=∞ emptyset=∅ partial=∂ nabla=∇ ell=ℓ aleph=ℵ dots=… ldots=… cdots=⋯ vdots=⋮ ddots=⋱
  """

const operators = """
  le=≤ leq=≤ ge=≥ geq=≥ ne=≠ neq=≠ approx=≈ equiv=≡ sim=∼ cong=≅ mid=∣ nmid=∤ perp=⊥
  in=∈ notin=∉ subset=⊂ subseteq=⊆ supset=⊃ supseteq=⊇ cup=∪ cap=∩ setminus=\u{2216}
  pm=± cdot=⋅ times=× circ=∘ oplus=⊕ otimes=⊗ sum=∑ prod=∏ int=∫ bigcup=⋃ bigcap=⋂
  to=→ rightarrow=→ mapsto=↦ Rightarrow=⇒ implies=⟹ Leftrightarrow=⇔ iff=⟺ colon=:
  forall=∀ exists=∃ neg=¬ land=∧ lor=∨
  langle=⟨ rangle=⟩ lfloor=⌊ rfloor=⌋ lceil=⌈ rceil=⌉ \{=\{ }=}
  """

const functions = """
  sin cos tan cot arcsin arccos arctan sinh cosh tanh exp log ln
  lim limsup liminf sup inf max min det dim ker deg gcd arg
  """

const number_sets = "N=ℕ Z=ℤ Q=ℚ R=ℝ C=ℂ F=𝔽 K=𝕂 P=ℙ E=𝔼"

pub fn named(name: Str) -> Formula? {
  if look_up(letters, name) is some(symbol) { return :letter(symbol) }
  if look_up(operators, name) is some(symbol) { return :operator(symbol) }
  if functions.words().list().has(name) { return :function(name) }
  match name {
    "|" => :words("‖")
    "quad" => :words("\u{2003}")
    else => :words(try escaped(name))
  }
}

// The commands that work in \text too.
pub fn escaped(name: Str) -> Text? {
  match name {
    "$" | "%" | "#" | "&" | "_" | `{` | "}" => Text(name)
    "," | ";" | " " => "\u{2009}"
    else => none
  }
}

pub fn number_set(name: Str) -> Text? { look_up(number_sets, name) }

fn look_up(pairs: Str, name: Str) -> Text? {
  for pair in pairs.words() {
    if pair.strip_prefix("{name}=") is some(symbol) { return Text(symbol) }
  }

  none
}
