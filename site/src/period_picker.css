nav :global([aria-current]) { border-color: var(--primary); background: var(--selected); color: var(--primary-text) }
.period { display: grid; max-width: 18rem; padding-block: 0.25rem; overflow-wrap: anywhere; white-space: normal }
