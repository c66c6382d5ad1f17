.up-next {
  display: flex;
  flex-direction: column;
  gap: 0.625rem;
  border-inline-start: 6px solid var(--kind, var(--border));
  background: linear-gradient(110deg, var(--card) 45%, var(--kind-soft, var(--card)));
}

p { margin: 0 }
.next-title { font-size: 1.5rem; font-weight: 650; line-height: 1.2; overflow-wrap: anywhere }
.why { max-width: 36rem; margin-block-end: 0.25rem; color: var(--muted-foreground) }
button { align-self: start; min-height: 2.75rem; margin-block-start: auto; padding-inline: 1.25rem; font-size: 1rem }

@media (width < 40rem) {
  button { align-self: stretch }
}
