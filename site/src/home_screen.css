.course-cards {
  display: grid;
  grid-template-columns: repeat(auto-fill, minmax(min(22rem, 100%), 1fr));
  gap: 1.25rem;
  margin-bottom: 2.5rem;
  padding: 0;
  list-style: none;
}

.course-cards > li { margin: 0 }

.course-card {
  display: flex;
  flex-direction: column;
  gap: 0.25rem;
  height: 100%;
  min-height: 10rem;
  text-decoration: none;
}

.course-card:hover { filter: brightness(1.15) }
.course-card h2 { font: 600 1.6rem / 1.2 var(--font-heading) }
.course-card p { margin: 0 0 0.75rem }
.course-card small { margin-top: auto; color: var(--chalk-yellow) }
