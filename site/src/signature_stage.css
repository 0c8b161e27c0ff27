.strip { display: flex; flex-wrap: wrap; gap: 0.7rem; }
.band { display: flex; }

.band button {
  display: grid;
  grid-template: 1.6rem 1.6rem auto / 1fr;
  align-items: stretch;
  gap: 2px;
  width: 1.85rem;
  padding: 1px;
  border-radius: 6px;
  text-align: center;
}

.band button[aria-pressed="true"] { outline: 2px solid var(--foreground); }
.band button:focus-visible { outline: 3px solid var(--ring); }

.band i {
  display: grid;
  place-items: center;
  border-radius: 4px;
  background: color-mix(in srgb, var(--ink) 18%, var(--sheet));
  color: var(--ink);
  font-size: 0.75rem;
  font-style: normal;
}

.band .agrees i { grid-row: span 2; background: var(--ink); color: var(--sheet); font-size: 1.2rem; }

.line { display: grid; gap: 0.3rem; margin: 0.3rem 0; }
.lane { display: flex; align-items: center; gap: 0.8rem; }
.lane div { position: relative; flex: 1; height: 2rem; border-radius: 4px; background: var(--desk); }

.lane i {
  position: absolute;
  top: 0.4rem;
  bottom: 0.4rem;
  width: 2px;
  margin-left: -1px;
  background: var(--ink);
  transition: left 0.6s ease-in-out;
}

.lane [data-side="both"]:not(.kept) { opacity: 0.5; }
.lane .kept { top: 0; bottom: 0; z-index: 1; width: 6px; margin-left: -3px; border-radius: 3px; box-shadow: 0 0 0 3px var(--marker); }
.ends { display: flex; justify-content: space-between; gap: 1rem; margin-left: 2.3rem; text-align: center; color: var(--muted-foreground); }

.leaders h4 { display: flex; align-items: center; gap: 0.5rem; margin: 0 0 0.4rem; }
.leaders ol { margin: 0; padding: 0; list-style: none; }

.leaders li {
  display: grid;
  grid-template-columns: 13ch minmax(0, 1fr) auto;
  align-items: baseline;
  gap: 0.7rem;
  margin: 0;
  padding: 0.25rem 0.5rem;
  border-radius: 6px;
  font: 0.85rem/1.4 var(--font-typed);
}

.leaders li:first-child { background: color-mix(in srgb, var(--marker) 40%, var(--sheet)); }
.leaders .number { text-align: end; }
.leaders button { justify-self: start; font: inherit; text-align: start; white-space: normal; overflow-wrap: anywhere; }

@media (prefers-reduced-motion: reduce) {
  .lane i { transition: none; }
}
