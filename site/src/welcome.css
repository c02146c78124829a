.welcome {
  display: grid;
  grid-template-columns: repeat(auto-fit, minmax(min(20rem, 100%), 1fr));
  place-content: center;
  gap: 1.25rem;
  max-width: 52rem;
  min-height: 100dvh;
  margin-inline: auto;
  padding: 1.25rem;
}

.chalkboard { padding: clamp(1.25rem, 4vw, 2.5rem) }
h1 { font-size: clamp(1.75rem, 4vw, 2rem) }
ol { display: grid; gap: 0.75rem; margin: 0; padding-inline-start: 1.5rem; font-size: 1.05rem }
li::marker { color: var(--chalk-yellow); font-family: var(--font-heading) }
