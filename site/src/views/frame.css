nav a { position: relative; }

.tally {
  position: absolute;
  inset-inline-end: 0.5rem;
  top: 0.375rem;
  background: #ffd84d;
  color: #12163a;
  font-weight: 600;
}
