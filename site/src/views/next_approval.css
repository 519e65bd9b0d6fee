.next {
  align-items: center;
  margin-top: 1rem;
  padding: 1.125rem 1.25rem;
  border: 1px solid color-mix(in oklab, var(--ring) 35%, transparent);
  border-radius: calc(var(--radius) + 4px);
  background: linear-gradient(110deg, var(--selected), var(--card) 70%);
}

.summary { display: grid; justify-items: start; gap: 0.25rem; }
.summary > *, .summary > :global(.deadline) { margin: 0; }
.summary > .row { margin-top: 0.5rem; }
h2 { font-size: 1.375rem; }

.eyebrow { color: var(--primary-text); font-size: 0.8125rem; font-weight: 600; }
