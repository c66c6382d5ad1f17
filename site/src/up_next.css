.up-next {
  display: flex;
  flex-direction: column;
  gap: 0.625rem;
  border-inline-start: 6px solid var(--kind, var(--border));
  background: linear-gradient(110deg, var(--card) 45%, var(--kind-soft, var(--card)));
}

.up-next > * { margin: 0 }
.next-title { color: inherit; font-size: 1.5rem; font-weight: 650; line-height: 1.2; overflow-wrap: anywhere; text-decoration: none }
a.next-title:hover { text-decoration: underline }
.why { max-width: 36rem; padding-block: 0.25rem; color: var(--muted-foreground) }
.up-next > .buttons { margin-block-start: auto }
.buttons > :global(button) { min-height: 2.75rem; padding-inline: 1.25rem; font-size: 1rem }

@media (width < 40rem) {
  .buttons > :global(button) { flex: auto }
}
