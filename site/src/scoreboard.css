.scoreboard {
  display: grid;
  grid-template-columns: repeat(auto-fit, minmax(min(20rem, 100%), 1fr));
  align-items: center;
  gap: 1.25rem 3rem;
}

.scoreboard .stats { grid-column: 1 / -1 }
#verdict p { margin-top: 0.4rem }

/* The look would draw the second coat's figure as a note on the first's. */
#on-dominant dd { margin: 0.2rem 0 0; color: inherit; font: 1rem/1.3 var(--font-sans); letter-spacing: normal; overflow-wrap: anywhere }
#on-dominant strong { margin-inline-start: 0.2em; font: 700 1.3rem/1 var(--font-heading) }

.score { display: grid; grid-template-columns: 1fr 1fr; gap: 0.6rem 1rem }
.side { display: grid; align-content: start; margin: 0; overflow-wrap: anywhere }
.side.coat-b { text-align: end }
.wins { color: var(--polish) }
.wins strong { font: 700 2.75rem/1.1 var(--font-heading) }

.bar { grid-column: 1 / -1; display: flex; gap: 3px; height: 0.7rem; border-radius: 1rem; overflow: hidden }
.bar:not(:has(span)) { background: var(--muted) }
.bar span { background: var(--polish) }
.bar .neither { background: var(--border) }

@media (width >= 60rem) {
  .scoreboard { grid-template-columns: 1fr 1fr }
  .stats:has(#on-dominant) { grid-template-columns: repeat(6, auto); gap: 1.5rem }
}

@media (width < 40rem) {
  .stats { grid-template-columns: repeat(3, 1fr); gap: 0.75rem }
  .stats > div { display: flex; flex-direction: column; justify-content: space-between }
  .stats dt { font-size: 0.85rem }
  .stats dd { font-size: 1.4rem }
  #on-dominant { grid-column: 1 / -1 }
}
