/* The box is wider than its line, so that it's easy to point at. */
.supervision { position: absolute; z-index: 1; width: 8px; translate: -50%; }

.supervision::before {
  content: "";
  position: absolute;
  inset: 0 auto 0 3px;
  border-left: 2px solid var(--primary-text);
  opacity: 0.55;
}

.supervision:hover::before { opacity: 1; }
.is-void::before { border-left: 2px dashed var(--destructive); opacity: 1; }
