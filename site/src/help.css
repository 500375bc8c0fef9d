.help { width: min(38rem, 100% - 1.5rem); max-width: none; }
strong { color: var(--gold); }
small { color: var(--muted-foreground); }
.help :global(dl.shortcuts) { display: grid; grid-template-columns: 1fr 1fr; gap: 0 2rem; font-size: 0.85rem; }
