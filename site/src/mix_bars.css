.bars { display: grid; gap: 0.5rem }
.mix-bar { display: grid; grid-template-columns: 4.75rem minmax(0, 1fr); gap: 0.5rem; align-items: center; font-size: 0.8125rem }
.label { color: var(--muted-foreground); line-height: 1.15 }
.track { display: flex; gap: 2px; height: 2.25rem }

.track span {
  display: grid;
  flex-basis: 0;
  place-items: center;
  min-width: 2px;
  overflow: hidden;
  border-radius: 4px;
  box-shadow: inset 0 0 0 1px var(--kind);
  background: var(--kind-soft);
  color: var(--kind-text);
  font-weight: 600;
}

.solid span { background: var(--kind); color: var(--on-kind) }
.track .thin { font-size: 0 }
.track .unused { flex-grow: 1; background: var(--secondary); color: var(--muted-foreground); font-weight: 400 }
.legend { gap: 0.25rem 1rem; margin: 0; padding: 0; color: var(--muted-foreground); font-size: 0.8125rem; list-style: none }
.legend li::before { content: ""; display: inline-block; width: 0.625rem; height: 0.625rem; margin-inline-end: 0.375rem; border-radius: 2px; background: var(--kind) }
