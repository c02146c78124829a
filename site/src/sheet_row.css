li { position: relative; flex-wrap: wrap; align-items: center; padding: 0.75rem 0.5rem }
li:hover { background: var(--muted) }
.name { flex: 1 1 16rem }
a { color: inherit; font: 600 1.15rem var(--font-heading); text-decoration: none }

/* The whole row is the link. */
a::after { content: ""; position: absolute; inset: 0 }
