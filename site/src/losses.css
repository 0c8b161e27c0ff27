.losses ul { gap: 0; max-height: 24rem; padding-block: 0.4rem; overflow-y: auto; list-style: none; }
li { display: flex; align-items: center; justify-content: space-between; gap: 1rem; margin: 0; padding: 0.45rem 0; }
li + li { border-top: 1px solid var(--border); }
li div { display: grid; overflow-wrap: anywhere; }
li small { color: var(--muted-foreground); }
li > :last-child { flex: none; font-size: 0.9rem; }
