.routes {
  display: grid;
  grid-template-columns: repeat(auto-fit, minmax(15rem, 1fr));
  gap: 0.75rem;
}

.card { padding: 0.75rem 1rem 1rem; }
.card .row { justify-content: space-between; }
.dates { margin: 0.125rem 0 0.625rem; color: var(--muted-foreground); font-size: 0.875rem; }
.card ul { display: grid; gap: 0.25rem; margin: 0.375rem 0 0; padding: 0; list-style: none; }
.card li { display: flex; align-items: center; gap: 0.5rem; margin: 0; }
.card li > :global(svg) { color: var(--primary-text); }
.revise { margin-top: 0.75rem; }

.lineage { margin-top: 2rem; }
