.offer { width: min(27rem, 100% - 1.5rem); max-width: none; }
.offer > button.primary { width: 100%; }
small { display: block; color: var(--muted-foreground); }
.with-button { gap: 0.75rem; }
