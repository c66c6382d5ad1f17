.shares { display: grid; grid-template-columns: repeat(3, minmax(0, 1fr)); gap: 0.75rem }
.shares label { padding-block-start: 0.5rem; border-block-start: 4px solid var(--kind); color: var(--kind-text) }

/* The buttons mustn't move as the preview comes and goes. */
.outcome { min-height: 4rem }

.preview { display: grid; grid-template-columns: repeat(12, 1fr); gap: 3px; margin: 0.375rem 0 0; padding: 0; list-style: none }
.preview li { margin: 0; padding-block: 0.375rem; border-radius: 4px; background: var(--kind); color: var(--on-kind); font-size: 0.8125rem; font-weight: 600; text-align: center }
