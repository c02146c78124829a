.problem { display: grid; min-width: 0; font-family: var(--font-heading) }
strong { font-size: 1.15rem }
