.math-text {
  display: block;
  padding-block: 0.2rem;
  overflow: auto hidden;
  font: 400 1.1rem / 1.6 var(--font-heading);
  white-space: pre-line;
  overflow-wrap: anywhere;
}

/* Not every browser's `math` is a font that can stretch a bracket. */
math { font-family: "STIX Two Math", "Cambria Math", "Latin Modern Math", "DejaVu Math TeX Gyre", math }
.function { padding-inline: 0.15em }
