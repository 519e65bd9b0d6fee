.risks { display: grid; gap: 0.75rem; padding: 0; list-style: none; outline: none; }

li {
  display: flex;
  align-items: start;
  gap: 0.5rem 1.25rem;
  margin: 0;
  padding: 1rem;
  border: 1px solid var(--border);
  border-radius: var(--radius);
  background: var(--card);
  break-inside: avoid;
}

time { display: grid; flex: 0 0 5.5rem; }
time b { font-size: 1.25rem; line-height: 1.2; }
time small { color: var(--muted-foreground); }

.body { display: grid; flex: 1; gap: 0.375rem; min-width: 0; }
.fixes { margin-top: 0.25rem; }

@media (max-width: 40rem) {
  li { flex-wrap: wrap; }
  time { display: flex; flex: 1; align-items: baseline; gap: 0.5rem; }
  .body { flex-basis: 100%; order: 1; }
}
