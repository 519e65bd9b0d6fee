/* It stays in sight while the list scrolls. */
.as-of {
  position: sticky;
  top: -0.75rem;
  z-index: 1;
  margin: 0 -0.625rem 0.5rem;
  padding: 0.5rem 0.75rem;
  border: 1px solid var(--ring);
  border-radius: var(--radius);
  background: var(--selected);
}

.as-of b { white-space: nowrap; }

.portrait { width: 3.25rem; height: 3.25rem; font-size: 1.125rem; }

summary { display: flex; align-items: center; gap: 0.75rem; padding-block: 0.375rem; }
summary > :global(.standing) { min-width: 10.75rem; }
.model { flex: 1; font-weight: 500; }
details { margin: 0; border-bottom: 1px solid var(--border); }
details .columns { --gap: 1rem 3rem; --column-width: 18rem; padding-block: 0.5rem 1rem; }
h3 { margin-bottom: 0.5rem; }
details :global(.deadline) { margin-top: 0.5rem; font-size: 0.875rem; }
