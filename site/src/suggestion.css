.suggested { pointer-events: none; }
.suggested circle { fill: none; stroke: #fff6d8; stroke-width: 1.6; }
.suggested text { font-size: 12px; text-anchor: middle; fill: #fff6d8; stroke: #0e0c0b; stroke-width: 3px; stroke-linejoin: round; paint-order: stroke; }
.suggested .beacon { stroke-width: 7; opacity: 0.22; }

/* Pressing a mark with the wrong tool would do the opposite of what it says. So that mark shows only
   while the pointer is on the button. */
.needs-other-tool { display: none; }
@media (hover: hover) { :global(.station:has(.advice button:hover)) .needs-other-tool { display: inline; } }

.advice { display: grid; place-items: center; width: 100%; text-align: center; min-height: 2.3rem; outline: none; }
.advice p { display: flex; gap: 0.3rem; align-items: center; margin: 0; color: var(--muted-foreground); font-size: 0.9rem; }
.advice .in-time { font: 1.1rem var(--font-heading); color: var(--gold); }
.advice button { width: min(16.5rem, 100%); border: 1px solid #e9bd5a66; border-radius: 2rem; color: var(--gold); background: #e9bd5a12; font-variant-numeric: tabular-nums; }
.advice button:hover { background: #e9bd5a2b; }
