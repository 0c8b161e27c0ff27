.ignore-list { outline: none; scroll-margin: 1rem; }
form { display: flex; flex-wrap: wrap; align-items: end; gap: 0.8rem; max-width: none; }
form label { flex: 1 1 20rem; min-width: 0; }
form button { align-self: end; }
form .alert { flex-basis: 100%; }
.alert { margin: 0; }
textarea { min-height: 2.4rem; max-height: 12rem; background: var(--sheet); font-family: var(--font-typed); }

ul.panel { gap: 0; padding-block: 0.3rem; list-style: none; }
li { display: flex; flex-wrap: wrap; align-items: center; gap: 0.3rem 1rem; margin: 0; padding: 0.6rem 0; }
li + li { border-top: 1px solid var(--border); }
li small { margin-right: auto; color: var(--muted-foreground); }

li p {
  flex: 1 1 20rem;
  max-height: 8.3em;
  overflow-y: auto;
  font: 0.82rem/1.5 var(--font-typed);
  overflow-wrap: anywhere;
  white-space: pre-wrap;
}

h3 { margin: 0.4rem 0 0; font-size: 1.15rem; }
ul.suggested { border-style: dashed; background: none; }
