.shelf { outline: none; }
h2 { margin: 0 auto 0 0; font-size: 1.5rem; }

.cards {
  display: grid;
  grid-template-columns: repeat(auto-fill, minmax(16rem, 1fr));
  gap: 1rem;
  margin: 0;
  padding: 0;
  list-style: none;
}

li {
  display: grid;
  grid-template: auto 1fr auto / minmax(0, 1fr);
  gap: 0.5rem;
  padding: 0.9rem 1rem 0.6rem;
  background: var(--sheet);
  box-shadow: var(--lift);
  overflow-wrap: anywhere;
}

h3 { margin: 0; font-size: 1.05rem; }

li p {
  display: -webkit-box;
  align-self: start;
  margin: 0;
  overflow: hidden;
  font: 0.82rem/1.5 var(--font-typed);
  -webkit-box-orient: vertical;
  -webkit-line-clamp: 4;
}

li footer { display: flex; align-items: center; }
li footer small { margin-right: auto; }
li footer small:not(.badge) { color: var(--muted-foreground); }
