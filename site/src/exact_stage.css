.bar { position: relative; display: flex; height: 2rem; margin-top: 1.2rem; }
.bar span { flex-basis: 0; background: var(--ink); transition: flex-grow 0.25s; }
.bar i { position: absolute; top: -0.3rem; bottom: -0.3rem; border-left: 2px solid var(--foreground); }
.bar small { position: absolute; bottom: 100%; translate: -50%; font-style: normal; font-weight: 700; white-space: nowrap; }

h3 { margin: 0; font-size: 1.2rem; }
mark { padding: 0.1em 0; background: var(--marker); color: inherit; }
