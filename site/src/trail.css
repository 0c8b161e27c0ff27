.trail, .stage { display: grid; grid-template-columns: minmax(0, 1fr); gap: 1rem; padding: 0; }
.trail { outline: none; }
.stage > :global(p) { margin: 0; }
.finding { margin: 0.2rem 0 0; font-size: 1.05rem; line-height: 1.8; scroll-margin: 1rem; }

.stages { display: grid; grid-auto-columns: 1fr; grid-auto-flow: column; gap: 0; border: 0; box-shadow: none; overflow: visible; }

/* Each tab is an arrow that points at the next. */
.stages :global([role="tab"]) {
  --tip: 0.9rem;
  display: grid;
  justify-content: stretch;
  gap: 0;
  height: auto;
  margin: 0 calc(0.25rem - var(--tip)) 0 0;
  padding: 0.6rem 1rem 0.6rem 1.7rem;
  border: 0;
  border-radius: 0;
  background: color-mix(in srgb, var(--foreground) 8%, var(--desk));
  box-shadow: none;
  color: var(--foreground);
  text-align: start;
  clip-path: polygon(0 0, calc(100% - var(--tip)) 0, 100% 50%, calc(100% - var(--tip)) 100%, 0 100%, var(--tip) 50%);
}

.stages :global([role="tab"]:last-child) { margin: 0; }
.stages :global([role="tab"][aria-selected="true"]) { background: var(--primary); color: var(--primary-foreground); }
.stages :global([role="tab"]:focus-visible) { outline: 2px solid; outline-offset: -6px; }
.stages b { font: 700 1.1rem var(--font-heading); }
.stages small { color: inherit; }

@media (max-width: 40rem) {
  .stages { grid-template-columns: 1fr 1fr; grid-auto-flow: row; gap: 0.25rem 0; }
  .stages :global([role="tab"]:nth-child(2)) { margin: 0; }
}
