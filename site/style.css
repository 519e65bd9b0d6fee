@import "stet/look";

@palette { color: #3544c9; gray: cool }

:root { --radius: 10px; }

:root:has(:modal) { overflow: hidden; }

.shell > header {
  --sidebar: #12163a;
  --background: #12163a;
  --accent: #272d63;
  --secondary: #1d2250;
}

/* A split's list only has names, so most of the room goes to the pane beside it. */
@media (min-width: 60rem) {
  .split > section { flex: 0 0 15rem; }
  .split > article > * { max-width: 64rem; }
}

.brand svg {
  box-sizing: content-box;
  padding: 5px;
  border-radius: 8px;
  background: #3544c9;
  color: #ffd84d;
  fill: currentColor;
}

/* Each status has one color, which its chips, bars and legend all take from here. */
.is-approved { --mark: var(--success-mark); --ink: var(--success); --soft: var(--success-soft); }
.is-ending { --mark: var(--warning-mark); --ink: var(--warning); --soft: var(--warning-soft); }
.is-training { --mark: var(--ring); --ink: var(--primary-text); --soft: var(--selected); }
.is-lapsed, .is-expired {
  --mark: var(--destructive);
  --ink: var(--destructive);
  --soft: var(--destructive-soft);
}

.is-unapproved, .is-left {
  --mark: var(--input);
  --ink: var(--muted-foreground);
  --soft: transparent;
}
