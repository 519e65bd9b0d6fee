.effects {
  display: grid;
  gap: 0.375rem;
  margin: 0.5rem 0 0;
  padding: 0;
  font-size: 0.8125rem;
  list-style: none;
}

li { display: flex; gap: 0.5rem; margin: 0; }
li > :global(svg) { flex: none; margin-top: 0.125rem; }
b { font-weight: 600; }
.loss > :global(svg) { color: var(--destructive); }
.gain > :global(svg) { color: var(--success); }
