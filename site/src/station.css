.station { display: grid; justify-items: center; align-content: start; gap: 0.4rem; min-width: 0; }

/* A smaller bowl stands on the same table as the others. All three shrink in a short window. */
.picture {
  --room: min(100%, max(19rem, 111dvh - 27rem));
  position: relative;
  width: calc(var(--room) * var(--size));
  margin-top: calc(var(--room) * 0.9 * (1 - var(--size)));
  aspect-ratio: 400 / 360;
}
.picture :global(.layer) { position: absolute; inset: 0; width: 100%; overflow: visible; will-change: transform; }
@media (max-width: 740px) { .picture { margin-top: 0; } }

hgroup { display: flex; flex-wrap: wrap; gap: 0 0.6rem; align-items: baseline; justify-content: center; }
h2 { margin: 0; font-size: 1.35rem; color: var(--tint); }
p { margin: 0; color: var(--muted-foreground); font-size: 0.85rem; font-variant-numeric: tabular-nums; }
.rate strong { font: 1.5rem/1 var(--font-heading); font-variant-numeric: lining-nums tabular-nums; color: var(--foreground); }

.buttons { display: flex; flex-wrap: wrap; gap: 0.35rem; justify-content: center; }
.buttons [aria-pressed="true"] { color: var(--metal-dark); background: var(--tint); }
