.pickers { display: grid; grid-template-columns: repeat(auto-fit, minmax(15rem, 1fr)); gap: 0.5rem 1rem; }
.picker { display: flex; align-items: center; gap: 0.5rem; }
.picker select { flex: 1; min-width: 0; background-color: var(--sheet); font-weight: 600; }
