/* It hangs from the top, so that its fields stay still while the preview grows. */
.record { width: min(41rem, 100vw - 1rem); max-width: none; max-height: 92dvh; margin-top: 4dvh; }

fieldset:not([hidden]) { display: contents; }

.record :global(.pair) {
  display: grid;
  grid-template-columns: repeat(2, minmax(0, 1fr));
  align-items: start;
  gap: 1rem;
}

.record :global(.picker) { display: grid; gap: 0.375rem; }
.record :global(.unpicked .multi-select:not(:focus-within)) { border-color: var(--destructive); }

.preview {
  max-height: 19rem;
  padding: 0.75rem 0.875rem;
  overflow-y: auto;
  border-radius: var(--radius);
  background: var(--muted);
}

.delete { margin-inline-end: auto; color: var(--destructive); }
