.verdict {
  padding: 0.15em 0.7em;
  border: 1px solid;
  border-radius: 1em;
  background: color-mix(in srgb, var(--tone) 9%, var(--sheet));
  color: var(--tone);
  font-weight: 600;
  white-space: nowrap;
}

.letter {
  display: inline-grid;
  flex: none;
  place-items: center;
  width: 1.5rem;
  height: 1.5rem;
  border-radius: 4px;
  background: var(--ink);
  color: var(--sheet);
  font: 700 0.85rem var(--font-sans);
}

.holders { color: var(--ink); font: 600 0.85rem var(--font-sans); text-align: end; white-space: nowrap; }
.holders[data-side="both"] { font-weight: 400; }

.sheet { padding: 1rem 0 0.6rem; background: var(--sheet); box-shadow: var(--lift); overflow-wrap: anywhere; }
.sheet h3 { display: flex; gap: 0.5rem; align-items: center; margin: 0 1.2rem 0.4rem; font-size: 1.05rem; }

.sheet p {
  max-height: var(--sheet-height, 26rem);
  margin: 0;
  padding: 0.3rem 1.2rem;
  overflow-y: auto;
  font: 0.88rem/1.7 var(--font-typed);
  white-space: pre-wrap;
}

.ignored-key { margin: 0; font-size: 0.88rem; }
.ignored-key s, .sheet :global(s) { color: var(--muted-foreground); }
