.dials {
  position: sticky;
  top: 1rem;
  align-self: start;
  max-height: calc(100dvh - 2rem);
  overflow-y: auto;
  padding: 1.1rem 1.2rem;
  border: 1px solid var(--border);
  border-radius: 10px;
  background: var(--sheet);
}

h2 { margin: 0 0 0.8rem; font-size: 1.15rem; }
.knobs { display: grid; gap: 0.8rem; }
.ignoring { padding-bottom: 0.8rem; border-bottom: 1px solid var(--border); }
.dial { gap: 0.15rem; }
.dial span { display: flex; justify-content: space-between; align-items: baseline; }
.dial b { font: 700 1.15rem var(--font-heading); }
.dial input { width: 100%; }
.luck { display: grid; gap: 0.4rem; padding-top: 1rem; border-top: 1px solid var(--border); }
.luck small { color: var(--muted-foreground); }
.running { margin: 0; padding: 0.8rem 0 0; border-top: 1px solid var(--border); list-style: none; }
.running li { display: flex; justify-content: space-between; margin: 0; color: var(--tone); }

.link { justify-self: start; }
.fold { display: none; }

@media (max-width: 56rem) {
  .dials { position: static; max-height: none; padding: 0.4rem; }
  h2, .dials:not(.open) .knobs { display: none; }
  .fold { display: flex; width: 100%; border: 0; box-shadow: none; background: none; }
  .knobs { padding: 0.6rem 0.8rem; }
}
