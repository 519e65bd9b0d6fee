small { display: block; color: var(--muted-foreground); font-weight: 400; }

.why { max-width: 22rem; }
