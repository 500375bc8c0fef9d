.pot { display: flex; gap: 1rem; align-items: center; }
svg { flex: none; width: 6.5rem; }
.dish { fill: #0a0706; stroke: #5b1c24; stroke-width: 5; }
.tools { display: grid; gap: 0.45rem; justify-items: start; }
.count { margin: 0; color: var(--muted-foreground); font-size: 0.85rem; white-space: nowrap; }
.count strong { font: 1.5rem/1 var(--font-heading); font-variant-numeric: lining-nums; color: var(--gold); }
