.date-bar {
  display: flex;
  flex-wrap: wrap;
  align-items: center;
  gap: 0.5rem 0.625rem;
  padding: 0.5rem 0.75rem;
  border: 1px solid var(--border);
  border-radius: var(--radius);
  background: var(--muted);
}

.is-away { border-color: var(--ring); background: var(--selected); }

label { display: flex; align-items: center; gap: 0.5rem; white-space: nowrap; }
input[type="date"] { width: auto; }
input[type="range"] { flex: 1 1 7rem; min-width: 0; }

/* A fixed width keeps the slider still while it's dragged. */
output {
  min-width: 5.75rem;
  font-weight: 600;
  font-variant-numeric: tabular-nums;
  white-space: nowrap;
}

@media print {
  input[type="range"], button { display: none; }
}
