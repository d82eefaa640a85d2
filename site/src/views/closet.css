section { outline: none; }
ul { display: grid; gap: 0.9rem; margin: 0; padding: 0; list-style: none; }

.owned {
  display: grid;
  grid-template-columns: auto minmax(0, 1fr);
  gap: 0.5rem;
  align-items: start;
  margin: 0;
}

h3 { font-size: 0.95rem; }
.answers { display: flex; flex-wrap: wrap; gap: 0.25rem; margin-top: 0.1rem; }
.tag:hover { border-color: var(--feel); }
.unasked { border: 1px dashed var(--feel); background: none; }
