.pot { display: flex; gap: 1rem; align-items: center; }
svg { flex: none; width: 6.5rem; }
.dish { fill: #0a0706; stroke: #5b1c24; stroke-width: 5; }
.tools { display: grid; gap: 0.45rem; justify-items: start; }
.count { margin: 0; color: var(--muted-foreground); font-size: 0.85rem; white-space: nowrap; }
.count strong { font: 1.5rem/1 var(--font-heading); font-variant-numeric: lining-nums; color: var(--gold); }

@media (max-width: 740px), (max-height: 500px) {
  .pot { position: sticky; bottom: 0; z-index: 2; display: grid; grid-template-columns: auto 1fr auto; gap: 0.35rem 0.5rem; margin: 0 -0.75rem; padding: 0.5rem 0.75rem; border-top: 1px solid var(--line); background: #14110ff2; }
  svg { width: 2.2rem; }
  .tools { display: contents; }
  .count { line-height: 1.15; white-space: normal; }
  .count strong { font-size: 1.1rem; }
  .segmented { grid-column: span 2; justify-self: start; }
  .history { justify-self: end; }
  .tools button { padding-inline: 0.5rem; }
}

@media (min-width: 641px) and (max-height: 500px) {
  .pot { grid-template-columns: auto 1fr auto auto auto; }
  .segmented { grid-column: auto; }
}
