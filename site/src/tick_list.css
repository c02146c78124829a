.ticks { --gap: 0.6rem }

.tick {
  display: grid;
  grid-template-columns: auto minmax(0, 1fr);
  align-items: start;
  gap: 0.5rem 1rem;
  width: auto;
  padding: 1rem;
}

.tick input { width: 1.5rem; height: 1.5rem; margin: 0 }

.ticked {
  border-color: var(--primary);
  background: color-mix(in oklab, var(--primary) 7%, var(--card));
}
