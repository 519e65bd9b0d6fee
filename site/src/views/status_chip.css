.standing {
  display: flex;
  align-items: center;
  gap: 0.5rem;
  min-height: 2.5rem;
  padding: 0.25rem 0.5rem;
  border-radius: 8px;
  background: var(--soft);
  color: var(--ink);
  line-height: 1.2;
  text-align: start;
  white-space: nowrap;
  transition: background-color 0.15s;
}

b { display: block; font-size: 0.8125rem; font-weight: 600; }
small { display: block; color: inherit; font-size: 0.75rem; }
.is-unapproved b, .is-left b { font-weight: 400; }
