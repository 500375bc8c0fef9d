figure { min-width: 0; margin: 0; }
svg { display: block; width: 100%; will-change: transform; }
figcaption { margin-top: 0.3rem; text-align: center; font-size: 0.8rem; color: var(--muted-foreground); }

text { font: 14px var(--font-heading); text-anchor: end; fill: var(--tint); }
.remark { text-anchor: middle; fill: white; stroke: #0e0c0b; stroke-width: 7px; stroke-linejoin: round; paint-order: stroke; }
.bar-line { stroke: #ffffff30; }
.ribbon { fill: var(--tint); fill-opacity: 0.3; transition: fill 600ms, fill-opacity 600ms; }
.gilded .ribbon { fill: var(--gold); fill-opacity: 0.8; }
.beat { fill: var(--gold); stroke: #0e0c0b; stroke-width: 1.2; }
.gilded .beat { fill: #fffbe0; stroke: none; r: 2px; }
.playhead { fill: white; }

/* It's above its bowl, clear of the finger, and stays in sight for as long as the bowl does. */
.lone { position: sticky; top: 0; z-index: 1; padding: 0.4rem 0.25rem; border-radius: 0.5rem; background: #14110fe6; }
.lone text { font-size: 21px; }
.lone .beat { r: 4.5px; }
.lone .gilded .beat { r: 3px; }
