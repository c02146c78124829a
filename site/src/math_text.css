.math-text {
  display: block;
  padding-block: 0.2rem;
  overflow: auto hidden;
  font: 400 1.1rem / 1.6 var(--font-heading);
  white-space: pre-line;
  overflow-wrap: anywhere;
}

.displayed { display: block }

/* Two fractions that touched would read as one. */
.displayed math { margin-block: 0.2em }

.too-wide {
  display: inline-block;
  max-width: 100%;
  margin-block: 0.2rem;
  border: 1px solid var(--border);
  border-radius: var(--radius);
  overflow: hidden;
  vertical-align: top;
}

.too-wide .scroller { display: block; padding: 0.3rem 0.5rem; overflow: auto hidden }

.more {
  display: flex;
  align-items: center;
  justify-content: end;
  gap: 0.25rem;
  padding: 0.15rem 0.4rem;
  background: var(--muted);
  color: var(--primary-text);
  font: 500 0.8rem / 1.4 var(--font-sans);
  user-select: none;
}

/* Not every browser's `math` is a font that can stretch a bracket. */
math { font-family: "STIX Two Math", "Cambria Math", "Latin Modern Math", "DejaVu Math TeX Gyre", math }
.function { padding-inline: 0.15em }
.flush > mtr > mtd { text-align: left }
mtable { margin-block: 0.15em }

/* Not every math font can stretch a bar, and a short one would turn z + w into z ∓ w. */
.overline { margin-inline: 0.05em; padding-top: 0.12em; border-top: 0.06em solid }
