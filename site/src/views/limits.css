.heading { margin-top: 2rem; }
