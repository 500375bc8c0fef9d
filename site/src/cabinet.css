.cabinet { width: min(25rem, 100%); max-width: none; }
.present { display: grid; gap: 0.5rem; padding-bottom: 1.1rem; border-bottom: 1px solid var(--line); }
small, .tally { margin: 0; font-size: 0.85rem; color: var(--muted-foreground); }
.tally { margin-bottom: 0.5rem; }
ul { display: grid; grid-template-columns: minmax(0, 1fr); gap: 0.6rem; margin: 0; padding: 0; list-style: none; outline: none; }
li { margin: 0; }
.row { --gap: 0.35rem; }

.bowls { display: grid; grid-template-columns: repeat(3, minmax(0, 1fr)); gap: 0.25rem 0.35rem; }
.bowls small { grid-column: 1 / -1; }
.bowls button { gap: 0.25rem; padding-inline: 0.25rem; border: 1px solid transparent; color: var(--tint); }
.bowls .ticked { border-color: var(--tint); }
