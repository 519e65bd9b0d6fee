.view {
  display: flex;
  align-items: center;
  border: 1px solid var(--border);
  border-radius: 2rem;
  background: var(--card);
}

.view:hover { border-color: var(--input); }

.view:has([aria-current]) {
  border-color: var(--ring);
  background: var(--selected);
  color: var(--primary-text);
}

a {
  padding: 0.25rem 0.75rem;
  border-radius: inherit;
  color: inherit;
  font-weight: 500;
  text-decoration: none;
}

.view button { display: flex; margin-inline-start: -0.625rem; padding: 0.375rem; }
