.panel {
  grid-column: 1 / -1;
  border-color: color-mix(in oklab, var(--alarm) 45%, var(--panel));
  outline: none;
  background: color-mix(in oklab, var(--alarm) 6%, var(--panel));
  scroll-margin: 1rem;
}

h2 { color: var(--alarm); }
h3, h4 { font-size: 0.95rem; }

.clash { display: grid; gap: 0.4rem; }

.suspect {
  display: grid;
  grid-template-columns: auto minmax(0, 1fr);
  gap: 0.5rem 1rem;
  align-items: center;
  padding: 0.6rem 0.75rem;
  border: 1px solid var(--border);
  border-radius: 10px;
  background: var(--panel);
}

.feels { display: flex; flex-wrap: wrap; gap: 0.25rem; }
.tag { border-color: var(--feel); font-weight: 600; }

.tag[aria-pressed="false"]:not(:hover) {
  border-color: var(--border);
  background: none;
  color: var(--muted-foreground);
}

.implied { display: grid; grid-column: 1 / -1; gap: 0.3rem; font-size: 0.9rem; }

@media (min-width: 60rem) {
  .suspect { grid-template-columns: auto 28rem minmax(0, 1fr); }
  .implied { grid-column: auto; }
}
