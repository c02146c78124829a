.square {
  display: inline-grid;
  place-items: center;
  width: 1.6rem;
  height: 1.6rem;
  border-radius: 0.3rem;
  background: color-mix(in oklab, currentColor 14%, transparent);
  vertical-align: middle;
  print-color-adjust: exact;
}

.square-blank { border: 1px solid var(--border); background: none }
.square-ticked { color: var(--primary-text) }
.square-called { background: var(--chalk-yellow); color: var(--slate) }
.square-held_up { background: var(--primary); color: var(--primary-foreground) }
.square-unprepared { background: var(--destructive); color: var(--background) }
.square-canceled { color: var(--destructive) }

.legend { display: flex; flex-wrap: wrap; gap: 0.5rem 1.25rem; max-width: none; font-size: 0.85rem }
.legend > span { display: flex; align-items: center; gap: 0.4rem }
