.math-text {
  display: block;
  padding-block: 0.2rem;
  overflow: auto hidden;
  font: 400 1.1rem / 1.6 var(--font-heading);
  white-space: pre-line;
  overflow-wrap: anywhere;
}

.function { padding-inline: 0.15em }
