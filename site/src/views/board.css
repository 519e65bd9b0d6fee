.models {
  display: grid;
  grid-template-columns: repeat(auto-fit, minmax(10rem, 1fr));
  gap: 0.75rem;
}

.tile {
  display: flex;
  flex-direction: column;
  align-items: start;
  justify-content: start;
  gap: 0.125rem;
  padding: 0.75rem 0.875rem;
  border: 1px solid var(--border);
  border-radius: var(--radius);
  background: var(--card);
}

.tile:hover { border-color: var(--input); }
.tile[aria-pressed="true"] { border-color: var(--ring); box-shadow: 0 0 0 1px var(--ring); }
.name { font-weight: 600; }
.count { color: var(--muted-foreground); }
.count b { color: var(--foreground); font-size: 1.75rem; line-height: 1.2; }
.notes { display: flex; flex-wrap: wrap; gap: 0.25rem; min-height: 1.375rem; }

.person { display: flex; align-items: center; gap: 0.625rem; font-weight: 500; }
.matrix :global(td) { padding-block: 0.25rem; }

/* This keeps the columns still while the date moves. */
.matrix :global(.standing) { min-width: 10.25rem; }
