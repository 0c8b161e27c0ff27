.panel :global(.verdict) { font-size: 0.82rem; }
