.owed-row { display: grid; grid-template: "name before after" 2.75rem / 4rem 1fr 1fr; align-items: center; font-size: 0.8125rem }
.name { color: var(--muted-foreground) }
.amount { grid-area: before; padding-inline: 0.5rem; color: var(--kind-text); font-weight: 600; line-height: 1.15; text-align: end }
.side { display: flex; grid-area: after }
.bar { height: 1.75rem; background: var(--kind) }
.ahead .amount { grid-area: after; text-align: start }
.ahead .side { grid-area: before; justify-content: end }

/* The line down the middle, where a kind is on its share. */
.owed-row::after { content: ""; grid-area: after; align-self: stretch; width: 1px; background: var(--input) }
