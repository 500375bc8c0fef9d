.station { display: grid; justify-items: center; align-content: start; gap: 0.4rem; min-width: 0; }

.picture { position: relative; width: 100%; aspect-ratio: 400 / 360; transform-origin: 50% 92%; }
.picture :global(.layer) { position: absolute; inset: 0; width: 100%; overflow: visible; will-change: transform; }

hgroup { display: flex; flex-wrap: wrap; gap: 0 0.6rem; align-items: baseline; justify-content: center; }
h2 { font-size: 1.35rem; color: var(--tint); }
p { margin: 0; color: var(--muted-foreground); font-size: 0.85rem; font-variant-numeric: tabular-nums; }
.rate strong { font: 1.5rem/1 var(--font-heading); font-variant-numeric: lining-nums tabular-nums; color: var(--foreground); }

.buttons { display: flex; flex-wrap: wrap; gap: 0.35rem; justify-content: center; }
.buttons [aria-pressed="true"] { color: var(--metal-dark); background: var(--tint); }
