.lines, .weeks { color: var(--muted-foreground); font-size: 0.75rem }

.lines { display: grid; grid-template: 11rem auto / auto minmax(0, 1fr); gap: 0.375rem 0.5rem; padding-block-start: 0.5lh }
.scale { display: flex; flex-direction: column; justify-content: space-between; margin-block: -0.5lh; text-align: end }
.span { display: flex; grid-column: 2; justify-content: space-between }
svg, .closes { grid-area: 1 / 2 }
svg { width: 100%; height: 100%; overflow: visible; border-block: 1px solid var(--border) }
line { stroke: var(--input); stroke-dasharray: 3 3; vector-effect: non-scaling-stroke }
polyline { fill: none; stroke: var(--kind); stroke-linejoin: round; vector-effect: non-scaling-stroke }

/* The names go above the lines. */
.closes { display: flex; margin-block-start: -1lh }
.close { min-width: 0; box-shadow: inset -1px 0 var(--muted-foreground); text-align: end }
.close span { display: block; overflow: hidden; text-overflow: ellipsis; white-space: nowrap }
.close span::after { content: "\a0" }

.weeks { display: grid; grid-auto-columns: minmax(0, 1fr); grid-auto-flow: column; margin: 0; padding: 0; list-style: none; text-align: center }
.weeks li { margin: 0 }
.column { display: flex; flex-direction: column-reverse; height: 11rem; padding: 1.25rem 12% 0; border-block-end: 1px solid var(--input) }
.column > * { flex: none }
.column div { border-block-start: 1px solid var(--card); background: var(--kind) }
.day { display: flex; justify-content: center; margin-block-start: 0.375rem; white-space: nowrap }

/* There's only room to label every other week. */
.weeks li:nth-last-child(even) .day { opacity: 0 }
