.bar { position: relative; display: flex; height: 2rem; margin-top: 1.2rem; }
.bar span { flex-basis: 0; background: var(--ink); transition: flex-grow 0.25s; }
.bar i { position: absolute; top: -0.3rem; bottom: -0.3rem; border-left: 2px solid var(--foreground); }
.bar small { position: absolute; bottom: 100%; translate: -50%; font-style: normal; font-weight: 700; white-space: nowrap; }

h3 { margin: 0; font-size: 1.2rem; }
.symbols { display: flex; align-items: center; gap: 0.4rem; margin: 0; color: var(--false-lead); font-weight: 600; }
mark { padding: 0.1em 0; background: var(--marker); color: inherit; }
mark.current { outline: 2px solid var(--ink); }

/* This is a caret, where the other document's words would be. It takes up no room. */
.gap.current { margin: 0 -1px; border-left: 2px solid var(--ink); box-shadow: 0 0 0 4px var(--marker); }

.side-by-side { display: grid; gap: 0.7rem; container-type: inline-size; scroll-margin-top: 0.5rem; }
.stepper b { min-width: 9.5em; }

/* The buttons and both sheets fit in the window, whether they're side by side or stacked. */
.two-up { --sheet-height: clamp(6rem, 100dvh - 18rem, 26rem); }

@container (width < 37rem) {
  .two-up { --sheet-height: clamp(6rem, 50dvh - 12rem, 26rem); }
}
