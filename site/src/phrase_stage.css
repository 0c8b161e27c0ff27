.slider { display: flex; align-items: center; gap: 1rem; }
.slider input { flex: 1; min-width: 0; }
.slider output { min-width: 7em; color: var(--muted-foreground); text-align: end; }
.slider button { padding-inline: 0.4rem; }

.staircase { margin: 0; padding: 0; list-style: none; }

.staircase li {
  display: grid;
  grid-template-columns: minmax(0, 1fr) auto 6.5rem;
  align-items: center;
  gap: 0 1rem;
  margin: 0;
  padding: 0.2rem 0.6rem;
  border-radius: 6px;
  font: 0.9rem/1.5 var(--font-typed);
}

.staircase li[aria-current="true"] { outline: 2px solid var(--foreground); }
.indented { overflow-wrap: anywhere; }
.passed { visibility: hidden; }
.phrase { font-weight: 700; }
.number { color: var(--muted-foreground); }

.wins { max-height: 6.6rem; overflow-y: auto; color: var(--muted-foreground); line-height: 2.2rem; }

.word {
  padding: 0.1em 0;
  background: color-mix(in srgb, var(--marker) var(--heat), transparent);
  cursor: pointer;
}

.word:hover { text-decoration: underline; }
.framed { background: var(--ink); box-shadow: 0 0 0 0.12em var(--ink); color: var(--sheet); }

@media (max-width: 40rem) {
  .staircase li { grid-template-columns: 1fr auto; font-size: 0.8rem; }
  .indented { grid-column: 1 / -1; }
}
