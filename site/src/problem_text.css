.problem { display: grid; min-width: 0 }
strong { font-family: var(--font-heading); font-size: 1.15rem }
