.join-code {
  color: var(--chalk-yellow);
  font: 600 2rem/1.3 ui-monospace, monospace;
  letter-spacing: 0.15em;
}
