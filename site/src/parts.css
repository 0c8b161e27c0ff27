.verdict {
  padding: 0.15em 0.7em;
  border: 1px solid;
  border-radius: 1em;
  background: color-mix(in srgb, var(--tone) 9%, var(--sheet));
  color: var(--tone);
  font-weight: 600;
  white-space: nowrap;
}

.letter {
  display: inline-grid;
  flex: none;
  place-items: center;
  width: 1.5rem;
  height: 1.5rem;
  border-radius: 4px;
  background: var(--ink);
  color: var(--sheet);
  font: 700 0.85rem var(--font-sans);
}

.holders { color: var(--ink); font: 600 0.85rem var(--font-sans); text-align: end; white-space: nowrap; }
.holders[data-side="both"] { font-weight: 400; }
