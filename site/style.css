@import "stet/look";

@palette { color: #27496d; gray: warm }

:root {
  --radius: 8px;
  --font-size: 15px;
  --font-heading: "Iowan Old Style", Charter, "Palatino Linotype", Georgia, "Liberation Serif", serif;
  --font-typed: ui-monospace, Menlo, Consolas, "Liberation Mono", monospace;

  --desk: light-dark(#f6f2e9, #191815);
  --sheet: light-dark(#fffefb, #24221e);
  --sticky-note: light-dark(#fdf1b0, #453e1b);
  --lift: 0 1px 2px #0002, 0 4px 14px -6px #0003;

  --found: light-dark(#12705c, #5fd0b3);
  --missed: light-dark(#bb2d22, #ff8d80);
  --false-lead: light-dark(#8f5c00, #eeb955);

  --marker: light-dark(#ffdf5e, #7a6210);
}

/* Whatever stands for an outcome takes its color from --tone. */
[data-outcome="found"] { --tone: var(--found); }
[data-outcome="missed"] { --tone: var(--missed); }
[data-outcome="false_lead"] { --tone: var(--false-lead); }
[data-outcome="passed_over"] { --tone: var(--muted-foreground); }

/* Whatever stands for one document of a pair, or for both, takes its color from --ink. */
[data-side="a"] { --ink: light-dark(#2b62c4, #86b0ff); }
[data-side="b"] { --ink: light-dark(#a23b96, #e896dd); }
[data-side="both"] { --ink: light-dark(#66726e, #9aa6a2); }

html, body { background: var(--desk); }

.desk {
  display: grid;
  grid-template-columns: 16.5rem minmax(0, 1fr);
  gap: 1.5rem 2rem;
  max-width: 82rem;
  margin: 0 auto;
  padding: 1.4rem 1.75rem 4rem;
}

.masthead {
  grid-column: 1 / -1;
  display: flex;
  flex-wrap: wrap;
  align-items: end;
  justify-content: space-between;
  gap: 0.8rem 2rem;
  padding-bottom: 0.9rem;
  border-bottom: 3px double var(--foreground);
}

.masthead h1 { font-size: clamp(1.6rem, 3vw, 2.3rem); line-height: 1.1; }
.masthead nav { display: flex; gap: 0.25rem; }

.masthead nav a {
  padding: 0.45rem 0.9rem;
  border-radius: 2rem;
  color: inherit;
  font-weight: 600;
  text-decoration: none;
  white-space: nowrap;
}

.masthead nav a:hover { background: var(--border); }
.masthead nav a[aria-current] { background: var(--foreground); color: var(--sheet); }

main { display: grid; grid-template-columns: minmax(0, 1fr); align-content: start; gap: 2.4rem; }
section { display: grid; grid-template-columns: minmax(0, 1fr); align-content: start; gap: 0.8rem; }
h2, h3 { font-family: var(--font-heading); }
section > h2 { margin: 0; font-size: 1.5rem; line-height: 1.2; }
.lede { max-width: 54rem; margin: -0.3rem 0 0.2rem; color: var(--muted-foreground); }

.two-up { display: grid; grid-template-columns: repeat(auto-fit, minmax(min(18rem, 100%), 1fr)); gap: 1rem; }

.panel {
  display: grid;
  grid-template-columns: minmax(0, 1fr);
  align-content: start;
  gap: 0.7rem;
  margin: 0;
  padding: 1rem 1.2rem;
  border: 1px solid var(--border);
  border-radius: 10px;
  background: var(--sheet);
}

.panel p { margin: 0; }
.panel h3 { margin: 0; font-size: 1.2rem; }
.panel figcaption { margin: 0; color: inherit; font-size: inherit; }

.legend { display: flex; flex-wrap: wrap; gap: 0.3rem 1.2rem; margin: 0; padding: 0; font-size: 0.88rem; list-style: none; }
.legend li { display: flex; align-items: center; gap: 0.4rem; margin: 0; }
.legend [data-side]::before { content: ""; width: 0.75em; height: 0.75em; border-radius: 2px; background: var(--ink); }

/* A stack of toasts would cover the settings or the button for the next stage. So they make one row,
   newest first, which starts where `main` does. */
.toasts {
  --start: calc(max(0px, 50vw - 41rem) + 19.75rem);
  --toasts-inset: auto auto 0 var(--start);
  display: flex;
  gap: 0.5rem;
  width: max-content;
  max-width: calc(100% - var(--start));
  padding: 0 0.5rem;
  overflow-x: auto;
  scrollbar-width: thin;
  pointer-events: auto;
}

.toast { flex: none; max-width: min(32rem, 85vw); margin: 0.5rem 0; }

/* Anything on the page can be scrolled clear of a toast, even a long one that stays. */
html { scroll-padding-bottom: 9rem; }
main { padding-bottom: 6rem; }

@media (max-width: 56rem) {
  .desk { grid-template-columns: minmax(0, 1fr); gap: 1rem; padding: 1rem 0.9rem 3rem; }
  .toasts { --start: 0px; }
}
