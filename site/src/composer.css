.composer { width: min(27rem, 100% - 1.5rem); max-width: none; }

.presets { display: grid; grid-template-columns: repeat(3, 1fr); gap: 0.35rem; }
h3 { font: 1.15rem var(--font-heading); color: var(--gold); }

form { display: grid; gap: 0.9rem; }
.settings { display: grid; grid-template-columns: 3fr minmax(6.5rem, 1.4fr); gap: 1.25rem; align-items: end; }
.counts { display: grid; grid-template-columns: repeat(3, 1fr); gap: 0.4rem; }
fieldset { min-width: 0; }
legend { font-size: 0.8rem; font-weight: 400; color: var(--muted-foreground); }
label { white-space: nowrap; color: var(--tint, var(--foreground)); }
input { width: 100%; min-width: 0; padding-inline: 0; text-align: center; font: 1.3rem var(--font-heading); font-variant-numeric: lining-nums; }
p { margin: 0; font-size: 0.9rem; }
