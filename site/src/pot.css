.pot { display: flex; gap: 1rem; align-items: center; }
svg { flex: none; width: 6.5rem; }
.dish { fill: #0a0706; stroke: #5b1c24; stroke-width: 5; }
.tools { display: grid; gap: 0.45rem; justify-items: start; }
.count { margin: 0; color: var(--muted-foreground); font-size: 0.85rem; white-space: nowrap; }
.count strong { font: 1.5rem/1 var(--font-heading); font-variant-numeric: lining-nums; color: var(--gold); }

@media (max-width: 740px) {
  .pot { position: sticky; bottom: 0; z-index: 1; gap: 0.6rem; margin: 0 -0.75rem; padding: 0.5rem 0.75rem; border-top: 1px solid var(--line); background: #14110ff2; }
  svg { width: 3.5rem; }
  .tools { display: flex; flex-wrap: wrap; gap: 0.2rem; align-items: center; }
  .count { width: 100%; }
  .count strong { font-size: 1.1rem; }
  .tools button { padding-inline: 0.5rem; }
}
