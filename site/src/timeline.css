.timeline { margin: 0; padding-block: 0.25rem; list-style: none }
li { display: grid; grid-template-columns: auto minmax(0, 1fr) auto; gap: 0 0.75rem; align-items: baseline; padding-block: 0.75rem; overflow-wrap: anywhere }
li + li { border-block-start: 1px solid var(--border) }
p { margin: 0 }
.detail { white-space: pre-wrap }
.when { display: grid; text-align: end }
.when span { font-size: 0.75rem }

@media (width < 40rem) {
  li { grid-template-columns: auto minmax(0, 1fr) }
  .when { display: flex; flex-wrap: wrap; grid-column: 2; gap: 0 0.5rem; align-items: baseline }
}
