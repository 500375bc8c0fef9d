.tuning { display: grid; grid-template-columns: minmax(0, 1fr); gap: 0.45rem; padding: 0.7rem 0.85rem; border: 1px solid var(--line); border-radius: var(--radius); }
.marked { border-color: var(--gold); background: #e9bd5a0d; }
.title { display: flex; gap: 0.5rem; align-items: baseline; justify-content: space-between; }
.badge { flex: none; }
h3 { min-width: 0; margin: 0; overflow: clip; font: 1.2rem/1.4 var(--font-heading); white-space: pre-wrap; overflow-wrap: anywhere; }
p { margin: 0; font-size: 0.85rem; }

.figures { display: grid; grid-template-columns: 1fr auto; gap: 0.1rem 1rem; align-items: center; }
.ratio { font: 1.05rem var(--font-heading); font-variant-numeric: lining-nums; }
.timing { display: flex; gap: 0.25rem; align-items: center; color: var(--muted-foreground); }
.timing.in-time { color: var(--gold); }
.rates { grid-column: 1 / -1; display: flex; flex-wrap: wrap; gap: 0 0.9rem; font-variant-numeric: tabular-nums; }
.rates span { color: var(--tint); }

form { display: grid; grid-template-columns: minmax(0, 1fr) auto; gap: 0.4rem 0.5rem; align-items: end; }
form button { align-self: end; }
form p { grid-column: 1 / -1; overflow-wrap: anywhere; }
