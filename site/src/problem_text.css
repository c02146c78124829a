.problem { display: grid; gap: 0.25rem; min-width: 0; font-family: var(--font-heading) }
strong { font-size: 1.15rem }
.statement { font-size: 1.1rem; font-weight: 400; white-space: pre-line; overflow-wrap: anywhere }
