.task { display: flex; flex-direction: column; gap: 0.5rem; padding: 0.75rem 0.875rem; overflow-wrap: anywhere }
.task.mine { border-color: var(--primary-text); box-shadow: 0 0 0 1px var(--primary-text) }
.heading { display: flex; align-items: start; justify-content: space-between; gap: 0.5rem }
.heading > :global(.task-actions) { margin: -0.25rem }
.task-title { color: inherit; font-weight: 600; text-decoration: none }
.task-title:hover { text-decoration: underline }
.facts { --gap: 0.5rem }
small { color: var(--muted-foreground) }
.holder { flex-wrap: nowrap; margin-block-start: auto; padding-block-start: 0.625rem; border-block-start: 1px solid var(--border) }
.holder div { display: grid; line-height: 1.25 }
.urgent { display: flex; gap: 0.375rem; margin: 0; color: var(--destructive); font-size: 0.8125rem; overflow-wrap: anywhere }
.urgent :global(svg) { flex: none; margin-block-start: 0.125rem }
