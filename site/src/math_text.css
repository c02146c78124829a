.math-text {
  display: block;
  padding-block: 0.2rem;
  overflow: auto hidden;
  font: 400 1.1rem / 1.6 var(--font-heading);
  white-space: pre-line;
  overflow-wrap: anywhere;
}

.displayed { display: block }

/* Not every browser's `math` is a font that can stretch a bracket. */
math { font-family: "STIX Two Math", "Cambria Math", "Latin Modern Math", "DejaVu Math TeX Gyre", math }
.function { padding-inline: 0.15em }
.flush > mtr > mtd { text-align: left }
mtable { margin-block: 0.15em }

/* Not every math font can stretch a bar, and a short one would turn z + w into z ∓ w. */
.overline { margin-inline: 0.05em; padding-top: 0.12em; border-top: 0.06em solid }
