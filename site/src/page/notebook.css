.notebook { width: min(72rem, 100vw - 1rem); max-width: none; }
small { flex: 1; color: var(--muted-foreground); }
footer { display: flex; align-items: center; justify-content: end; gap: 0.5rem; margin-top: 1rem; }
