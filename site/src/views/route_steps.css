.steps {
  display: grid;
  gap: 0.5rem;
  align-content: start;
  margin: 0;
  padding: 0;
  list-style: none;
}

li { display: flex; align-items: center; gap: 0.5rem; margin: 0; }
li > :global(svg) { flex: none; color: var(--primary-text); }
li.is-done > :global(svg) { color: var(--success-mark); }
li:not(.is-done) .title { font-weight: 600; }

small {
  display: flex;
  flex-wrap: wrap;
  align-items: center;
  justify-content: end;
  gap: 0.25rem;
  margin-inline-start: auto;
  color: var(--muted-foreground);
  text-align: end;
}

.pip { width: 1.25rem; height: 0.5rem; border: 1px solid var(--input); border-radius: 1rem; }
.pip.is-done { border-color: var(--success-mark); background: var(--success-mark); }
