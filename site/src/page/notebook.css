.notebook { width: min(79rem, 100vw - 1rem); max-width: none; }
small { flex: 1 1 18rem; color: var(--muted-foreground); }
footer { display: flex; flex-wrap: wrap; align-items: center; justify-content: end; gap: 0.5rem; margin-top: 1rem; }
.soil { display: flex; align-items: center; gap: 0.6rem; }
.marks { display: flex; flex-wrap: wrap; gap: 0.15rem; }
.copies { display: flex; gap: 0.25rem; }
#copied { min-height: 1.5em; margin: 0.5rem 0 0; color: var(--primary-text); }

/* There are twelve columns to fit in. */
@media (width > 900px) {
  .notebook :global(th), .notebook :global(td) { padding-inline: 0.375rem; }
}
