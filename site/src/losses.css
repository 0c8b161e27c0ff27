.losses ul { gap: 0; max-height: 24rem; padding-block: 0.4rem; overflow-y: auto; list-style: none; }
li { display: flex; flex-wrap: wrap; align-items: center; gap: 0.3rem 1rem; margin: 0; padding: 0.45rem 0; }
li + li { border-top: 1px solid var(--border); }
li div { display: grid; flex: 1 1 100%; overflow-wrap: anywhere; }
li small { color: var(--muted-foreground); }
li > :is(a, span) { margin-right: auto; font-size: 0.9rem; }
.forget { justify-self: start; }
