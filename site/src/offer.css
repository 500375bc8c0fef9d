.offer { width: min(27rem, 100% - 1.5rem); max-width: none; }
.offer > button.primary { width: 100%; }
small { display: block; color: var(--muted-foreground); }

.alert { display: flex; gap: 0.75rem; align-items: center; justify-content: space-between; }
.alert p { margin: 0; }
.alert button { flex: none; }
