.key-numbers { display: grid; grid-template-columns: repeat(3, 1fr); gap: 0 1rem; margin: 0 }
.key-numbers > div { display: grid; grid-row: span 3; grid-template-rows: subgrid }
.key-numbers dt, .key-numbers dd { margin: 0; color: var(--chalk-dim) }

.key-numbers .key-number {
  color: var(--chalk);
  font: clamp(2rem, 7vw, 3.25rem) / 1.2 var(--font-heading);
}

.bar {
  position: relative;
  display: flex;
  justify-content: space-between;
  height: 1.1rem;
  margin-block: 1.5rem 0.75rem;
  border: 1px solid var(--chalk-dim);
  border-radius: 0.2rem;
  font-size: 0.8rem;
}

.credited { background: var(--chalk-yellow) }

/* Missed problems fill it from the far end, so passing is out of reach once they cross the line. */
.missed { background: repeating-linear-gradient(135deg, var(--chalk-dim) 0 1px, transparent 1px 6px) }
.missed-label { position: absolute; inset-block-start: 120%; inset-inline-end: 0; color: var(--chalk-dim) }
.pass-line { position: absolute; inset-block: -0.4rem; width: 2px; background: var(--chalk) }
.pass-line span { position: absolute; bottom: 100%; translate: -50%; white-space: nowrap }

.squares { display: flex; flex-wrap: wrap; gap: 0.25rem }
.outcome { min-width: 7.5rem; margin-inline-start: auto; text-align: end }
.own-attendance { min-width: 4.5rem }
.meaning { flex-basis: 100% }
