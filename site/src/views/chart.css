.chart {
  display: grid;
  grid-template-columns: fit-content(28%) minmax(0, 1fr);
  gap: 0.75rem;
  margin-inline: 0;
  padding-top: 1.5rem;
  print-color-adjust: exact;
}

.labels span {
  display: block;
  overflow: hidden;
  font-size: 0.8125rem;
  font-weight: 500;
  line-height: 2rem;
  text-overflow: ellipsis;
  white-space: nowrap;
}

.plot { position: relative; isolation: isolate; }

.lane {
  position: relative;
  height: 2rem;
  background: linear-gradient(var(--border), var(--border)) center / 100% 1px no-repeat;
}

.tick, .cursor, .future { position: absolute; inset-block: 0; pointer-events: none; }
.tick { border-left: 1px solid var(--border); color: var(--muted-foreground); font-size: 0.75rem; }
.tick span { position: absolute; top: -1.5rem; translate: -50%; }
.tick.year { color: var(--foreground); font-weight: 600; }

.future {
  z-index: 3;
  right: 0;
  background: color-mix(in oklab, var(--background) 55%, transparent);
}

.cursor { z-index: 4; top: -0.25rem; border-left: 2px solid var(--foreground); translate: -1px; }

.bar { position: absolute; inset-block: 0.4375rem; min-width: 2px; }

.bar, .swatch {
  border-radius: 4px;
  background: color-mix(in oklab, var(--mark) 48%, var(--background));
}

/* Stripes tell a lapse from an approval for people who can't tell red from green. */
.is-lapsed {
  background: repeating-linear-gradient(
    135deg,
    color-mix(in oklab, var(--mark) 40%, var(--background)) 0 2px,
    var(--soft) 2px 6px
  );
}
.is-expired { background: color-mix(in oklab, var(--mark) 80%, var(--background)); }

.dot { width: 0.4375rem; height: 0.4375rem; border-radius: 50%; background: var(--success); }

.dot.supervised {
  width: 0.625rem;
  height: 0.625rem;
  border: 2px solid var(--primary-text);
  background: var(--card);
}

.lane .dot { position: absolute; z-index: 2; top: 50%; translate: -50% -50%; }

figcaption {
  display: flex;
  flex-wrap: wrap;
  grid-column: 1 / -1;
  gap: 0.25rem 1rem;
  color: var(--muted-foreground);
  font-size: 0.75rem;
}

figcaption span { display: flex; align-items: center; gap: 0.375rem; }
.swatch { width: 1.125rem; height: 0.75rem; }

@media (max-width: 40rem) {
  .tick:not(.year) span { display: none; }
}
