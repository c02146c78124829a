form { max-width: none }

.problem-fields {
  display: grid;
  grid-template-columns: 4rem minmax(0, 1fr) auto;
  align-items: start;
  gap: 0.5rem;
}

.problem-fields input { width: 100%; text-align: center }
.problem-fields textarea { width: 100%; min-height: 0 }
