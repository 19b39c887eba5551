.help { width: min(42rem, 100vw - 1rem); max-width: none; }
p { color: var(--foreground); }
h2 { outline: none; }
.keys { display: block; columns: 11rem; column-gap: 2rem; }
.keys > :global(*) { break-inside: avoid; }
h3 { margin: 1rem 0 0.4rem; }
