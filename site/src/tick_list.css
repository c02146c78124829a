/* It has a line to itself, so that the boxes stay still while its words change. */
.tick-count { display: block }
.alert p { max-width: none }
.ticks { --gap: 0.6rem }

.tick {
  position: relative;
  display: grid;
  grid-template-columns: auto minmax(0, 1fr);
  align-items: start;
  gap: 0.5rem 1rem;
  width: auto;
  padding: 1rem;
  color: var(--foreground);
}

.turn { position: absolute; inset-block-start: 1rem; inset-inline-end: 1rem }
.class-ticks { grid-column: 2 }
.changed { padding: 0.5rem 1rem 0.5rem 3.5rem }
.tick input { width: 1.5rem; height: 1.5rem; margin: 0 }

.ticked {
  border-color: var(--primary);
  background: color-mix(in oklab, var(--primary) 7%, var(--card));
}

.canceled .ticked { border-color: var(--border); background: var(--muted) }
