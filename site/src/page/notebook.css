.notebook { width: min(58rem, 100vw - 1rem); max-width: none; }
footer { display: flex; justify-content: end; gap: 0.5rem; margin-top: 1rem; }
