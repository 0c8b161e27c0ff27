.scores { display: grid; grid-template-columns: repeat(auto-fit, minmax(12rem, 1fr)); gap: 1rem; }

.score {
  display: grid;
  align-content: start;
  gap: 0.3rem;
  padding: 0.7rem 1.1rem 1rem;
  border-top: 4px solid var(--tone);
  border-radius: 0 0 10px 10px;
  background: color-mix(in srgb, var(--tone) 8%, var(--sheet));
}

.score h3 { margin: 0; font-size: 1.15rem; color: var(--tone); }
.score b { margin-right: 0.2rem; font-size: 2.6rem; line-height: 1.1; }
.score p { margin: 0; font-size: 0.9rem; }

.beside { grid-template-columns: repeat(auto-fit, minmax(min(26rem, 100%), 1fr)); gap: 2.4rem 1.5rem; }

.too-short ul { display: flex; flex-wrap: wrap; gap: 1rem; margin: 0; padding: 0; list-style: none; }

.too-short li {
  display: grid;
  gap: 0.3rem;
  width: 12rem;
  padding: 0.8rem 1rem 1.2rem;
  background: var(--sticky-note);
  box-shadow: var(--lift);
  overflow-wrap: anywhere;
}

.too-short q { max-height: 6rem; overflow: hidden; font-family: var(--font-typed); }

.passage-notes { margin-bottom: -1.2rem; padding: 0.5rem 1rem; border-left: 4px solid var(--primary); background: var(--sheet); }
.passage-notes p { margin: 0.2rem 0; }
.ignored { font-weight: 600; }
