.sheet { padding: 1rem 0 0.6rem; background: var(--sheet); box-shadow: var(--lift); overflow-wrap: anywhere; }
.sheet h3 { display: flex; gap: 0.5rem; align-items: center; margin: 0 1.2rem 0.4rem; font-size: 1.05rem; }

.sheet p {
  max-height: var(--sheet-height, 26rem);
  margin: 0;
  padding: 0.3rem 1.2rem;
  overflow-y: auto;
  font: 0.88rem/1.7 var(--font-typed);
  white-space: pre-wrap;
}

.direction:dir(rtl) + p { direction: rtl; }

.ignored-key { margin: 0; font-size: 0.88rem; }
.ignored-key s, .sheet :global(s) { color: var(--muted-foreground); }
