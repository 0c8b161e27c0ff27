.panel { --background: var(--sheet); }
.panel :global(.verdict) { font-size: 0.82rem; }
