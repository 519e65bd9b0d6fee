@import "stet/look";

@palette { color: #3544c9; gray: cool }

:root { --radius: 10px; }

:root:has(:modal) { overflow: hidden; }

.brand svg {
  box-sizing: content-box;
  padding: 5px;
  border-radius: 8px;
  background: #232d8f;
  color: #ffd84d;
  fill: currentColor;
}

/* Each status has one color, which its chips, bars and legend all take from here. */
.is-approved { --mark: var(--success-mark); --ink: var(--success); --soft: var(--success-soft); }
.is-ending { --mark: var(--warning-mark); --ink: var(--warning); --soft: var(--warning-soft); }
.is-training { --mark: var(--ring); --ink: var(--primary-text); --soft: var(--selected); }
.is-lapsed, .is-expired {
  --mark: var(--destructive);
  --ink: var(--destructive);
  --soft: var(--destructive-soft);
}
.is-unapproved, .is-left { --mark: var(--input); --ink: var(--muted-foreground); --soft: transparent; }
