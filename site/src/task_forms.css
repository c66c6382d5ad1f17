/* A row of radio buttons, each of which is drawn as a tile. */
.choices { display: flex; flex-flow: row wrap; gap: 0.375rem; padding: 0; border: 0 }
.choices legend { margin-block-end: 0 }
.choices :global(small) { flex-basis: 100% }
.choices label:has(:disabled:not(:checked)) { opacity: 0.5 }

.choices label {
  position: relative;
  display: block;
  flex: 1;
  padding: 0.5rem;
  border: 1px solid var(--input);
  border-radius: var(--radius);
  text-align: center;
}

.choices input { position: absolute; inset: 0; width: 100%; height: 100%; margin: 0; opacity: 0; cursor: pointer }
.choices label:has(:focus-visible) { outline: 2px solid var(--ring); outline-offset: 2px }

.choices label:has(:checked) {
  border-color: var(--kind, var(--primary));
  box-shadow: inset 0 0 0 1px var(--kind, var(--primary));
  background: var(--kind-soft, var(--selected));
  color: var(--kind-text, var(--primary-text));
  font-weight: 600;
}

.title-field { display: grid; gap: 0.375rem }
