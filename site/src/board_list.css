.board { display: grid; gap: 0.75rem; padding: 0; list-style: none }
.board > li { margin: 0; padding: 0; overflow: hidden }
.question { display: flex; justify-content: space-between; gap: 0.5rem 1.5rem; padding: 1rem }
.tally { display: grid; flex: none; align-content: start; gap: 0.25rem; width: 7rem }
.tally progress { width: 100% }
.presenter { max-width: none; margin: 0; padding: 0.6rem 1rem; border-top: 1px solid var(--border) }
.waiting { background: color-mix(in oklab, var(--chalk-yellow) 14%, var(--card)) }
.who { display: grid; flex: 1; min-width: 9rem; overflow-wrap: anywhere }
.candidate { padding-block: 0.25rem; white-space: normal; overflow-wrap: anywhere }
.who .changed { justify-self: start; margin-top: 0.25rem }

@media (max-width: 40rem) {
  .question { flex-direction: column }
  .tally { grid-template-columns: auto 1fr; align-items: center; gap: 0.75rem; width: auto }
}
