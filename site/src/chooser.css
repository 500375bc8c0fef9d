.chooser { display: grid; gap: 0.6rem; }
.rhythms { display: grid; grid-template-columns: repeat(4, 1fr); gap: 0.35rem; }
.compose { grid-area: 1 / 4 / span 2; gap: 0.2rem; place-content: center; justify-items: center; }

button { position: relative; display: grid; gap: 0; height: auto; padding: 0.35rem; border: 1px solid var(--line); background: none; }
button:hover { background: #ffffff0d; }
button[aria-pressed="true"] { border-color: var(--gold); color: var(--gold); background: #e9bd5a14; }
.ratio { font: 1.05rem/1.2 var(--font-heading); font-variant-numeric: lining-nums; white-space: nowrap; }
small { line-height: 1.2; color: var(--muted-foreground); }

.found::after { content: ""; position: absolute; inset: -4px -3px auto auto; width: 12px; height: 12px; border-radius: 50%; background: radial-gradient(circle at 35% 30%, #fffbe0, #f7cd5c 40%, #a26a12); }
label { font-size: 0.85rem; color: var(--muted-foreground); }
