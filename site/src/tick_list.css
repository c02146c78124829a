/* It has a line to itself, so that the boxes stay still while its words change. */
.tick-count { display: block }
.alert p { max-width: none }
.ticks { --gap: 0.6rem }

.tick { position: relative; padding: 1rem; color: var(--foreground) }

/* It takes in the card's padding, which makes it big enough for a finger. */
.tick label {
  display: flex;
  align-items: start;
  gap: 1rem;
  width: auto;
  margin: -1rem -1rem 0;
  padding: 1rem 1rem 0.125rem;
  color: inherit;
}

.tick label:only-child { margin-bottom: -1rem; padding-bottom: 1rem }

/* The padding keeps a tap at the text's very edge from being given to the label. */
.statement {
  margin-inline: -1rem;
  padding-block-start: 0.25rem;
  padding-inline: 3.5rem 1rem;
  -webkit-tap-highlight-color: transparent;
}

.turn { position: absolute; inset-block-start: 1rem; inset-inline-end: 1rem }
.class-ticks { display: block; margin-block-start: 0.5rem; margin-inline-start: 2.5rem }
.changed { padding: 0.5rem 1rem 0.5rem 3.5rem }
.tick input { width: 1.5rem; height: 1.5rem; margin: 0 }

.ticked {
  border-color: var(--primary);
  background: color-mix(in oklab, var(--primary) 7%, var(--card));
}

.canceled .ticked { border-color: var(--border); background: var(--muted) }
