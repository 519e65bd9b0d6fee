.entries { padding: 0; list-style: none; }

li {
  display: flex;
  flex-wrap: wrap;
  align-items: baseline;
  gap: 0.25rem 1rem;
  margin: 0;
  padding-block: 1rem;
  border-top: 1px solid var(--border);
}

li > small { flex: 0 0 9rem; }
li > div { flex: 1 1 20rem; }
h2 { font-size: 0.9375rem; }
