.halo, .glow { position: absolute; pointer-events: none; will-change: opacity; }
.halo { inset: -18% -22% -4%; background: radial-gradient(closest-side, color-mix(in srgb, var(--tint) 62%, transparent) 30%, transparent); }
.glow { inset: 12% 12% 26%; background: radial-gradient(closest-side, #ffd98a70, #ffd98a30 60%, transparent); }

.motion { pointer-events: none; }
.blur { fill: var(--tint); fill-opacity: 0.3; fill-rule: evenodd; stroke: var(--tint); stroke-opacity: 0.55; stroke-width: 0.7; }
.ripple { fill: none; stroke: var(--tint); stroke-width: 2; }

@media (prefers-reduced-motion: reduce) { .motion { display: none; } }
