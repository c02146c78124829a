.course-cards {
  display: grid;
  grid-template-columns: repeat(auto-fill, minmax(min(22rem, 100%), 1fr));
  gap: 1.25rem;
  margin-bottom: 2.5rem;
  padding: 0;
  list-style: none;
}

.course-card { position: relative; min-height: 9rem; margin: 0 }
.course-card:hover { filter: brightness(1.15) }
.course-card h2 { font: 600 1.6rem / 1.2 var(--font-heading) }
.course-card h2 a { color: inherit; text-decoration: none }

/* The whole card leads to the course, apart from the link to its next sheet. */
.course-card h2 a::after { content: ""; position: absolute; inset: 0 }
.next-sheet { position: relative; display: inline-block; margin-top: 1rem; color: var(--chalk-yellow) }
