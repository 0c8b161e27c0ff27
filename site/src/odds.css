svg { width: 100%; max-width: 36rem; margin-inline: auto; overflow: visible; }
text { fill: var(--muted-foreground); font-size: 13px; }
polygon { fill: var(--tone); opacity: 0.2; }
polyline { fill: none; stroke: var(--foreground); stroke-width: 2; }
circle { fill: var(--tone); stroke: var(--sheet); }
.grid { stroke: var(--border); }
.threshold { stroke: var(--foreground); stroke-dasharray: 3 3; }
.panel figcaption { color: var(--muted-foreground); font-size: 0.88rem; }
