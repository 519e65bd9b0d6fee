.date-bar {
  display: flex;
  flex-wrap: wrap;
  align-items: center;
  gap: 0.5rem 1rem;
  padding: 0.5rem 0.875rem;
  border: 1px solid var(--border);
  border-radius: var(--radius);
  background: var(--muted);
}

.is-away { border-color: var(--ring); background: var(--selected); }

label { display: flex; align-items: center; gap: 0.5rem; white-space: nowrap; }
input[type="date"] { width: auto; }
input[type="range"] { flex: 1 1 9rem; width: auto; }

/* A fixed width keeps the slider still while it's dragged. */
output { width: 6.25rem; font-weight: 600; font-variant-numeric: tabular-nums; white-space: nowrap; }

@media print {
  input[type="range"], button { display: none; }
}
