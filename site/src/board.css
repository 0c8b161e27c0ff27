.clusters { columns: 19rem; column-gap: 0.8rem; }

.cluster, .large-cluster {
  display: flex;
  margin-bottom: 0.8rem;
  padding: 0.5rem 0.8rem 0.5rem 0.6rem;
  border-radius: 10px;
  background: light-dark(#e9e4d8, #0d0c0b);
  break-inside: avoid;
}

.cluster svg { flex: none; max-width: none; overflow: visible; }
.cluster ul { flex: 1; min-width: 0; margin: 0; padding: 0; list-style: none; }
.cluster li { display: flex; align-items: center; margin: 0; }

.cluster li div {
  flex: 1;
  display: grid;
  align-items: center;
  height: calc(100% - 6px);
  padding: 0 0.6rem;
  background: var(--sheet);
  box-shadow: var(--lift);
}

.cluster span {
  display: -webkit-box;
  overflow: hidden;
  font-size: 0.9rem;
  line-height: 1.2;
  overflow-wrap: anywhere;
  -webkit-box-orient: vertical;
  -webkit-line-clamp: 2;
}

.large-cluster { display: grid; grid-template-columns: minmax(0, 1fr); gap: 0.5rem; padding: 0.8rem 1rem; column-span: all; }
.large-cluster h3 { margin: 0; font-size: 1.15rem; }
.large-cluster header button { background: var(--sheet); }
.large-cluster > p { margin: 0; overflow-wrap: anywhere; }
.large-cluster > .legend li { color: var(--tone); font-size: 1rem; }

.thread { fill: none; stroke: var(--tone); stroke-width: 2.5; stroke-linecap: round; }
[data-outcome="missed"] .thread { stroke-dasharray: 6 6; }
[data-outcome="false_lead"] .thread { stroke-dasharray: 0.1 5; stroke-width: 3; }

.crowded { column-span: all; }
.crowded svg { width: 55%; }
.crowded .thread { stroke-width: 1.75; vector-effect: non-scaling-stroke; }

a { text-decoration: none; }
a:is(:hover, :focus-visible) .thread { stroke-width: 5; }
rect { fill: var(--tone); stroke: var(--tone); stroke-width: 0; }
a:is(:hover, :focus-visible) rect { stroke-width: 4; }
text { fill: var(--sheet); font-size: 12px; font-weight: 700; text-anchor: middle; dominant-baseline: central; }

.unlinked { margin: 0; }
