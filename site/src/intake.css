form { display: grid; gap: 0.8rem; max-width: none; }

textarea {
  min-height: 8rem;
  max-height: 22rem;
  background: var(--sheet);
  font-family: var(--font-typed);
}

.intake :global(.drop-zone) { padding: 0; border: 0; text-align: start; }
.intake :global(.drop-zone.dropping) { outline: 2px dashed var(--primary); outline-offset: 6px; }
