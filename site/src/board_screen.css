.top, .thirds { display: grid; grid-template-columns: minmax(0, 1fr); gap: 1rem }
ul, ol { margin: 0; padding: 0; list-style: none }
div.stack { --gap: 0.625rem; padding-block-start: 0.75rem }
.verdict { margin: 0; font-size: 1rem; font-weight: 600 }

@media (width >= 56rem) {
  .top { grid-template-columns: minmax(0, 7fr) minmax(0, 5fr) }
  .thirds { grid-template-columns: repeat(3, minmax(0, 1fr)) }
}

.queue {
  padding: 0.625rem;
  border-block-start: 4px solid var(--kind);
  border-radius: var(--radius);
  background: var(--kind-soft);
}

.queue header { display: flex; flex-wrap: wrap; align-items: center; justify-content: space-between; gap: 0.125rem 0.5rem; padding: 0.25rem 0.375rem 0.75rem; color: var(--kind-text) }
.queue h3 { color: inherit }
.queue small { flex-basis: 100%; color: inherit }
.queue ol { display: grid; grid-template-columns: minmax(0, 1fr); gap: 0.5rem }
.standing { padding-block: 0.125rem; font-size: 0.8125rem; font-weight: 600 }
.standing.owed { padding-inline: 0.625rem; border-radius: 1rem; background: var(--kind-text); color: var(--card) }
.nothing { padding: 1.5rem 1rem; color: var(--kind-text); text-align: center }
