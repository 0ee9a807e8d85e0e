.year {
  height: auto;
  min-height: 1.75rem;
  padding: 0 0.45rem;
  border: 2px solid var(--ink);
  border-radius: 0.5rem;
  background: var(--paper);
  color: var(--ink);
  font: bold 0.9rem var(--font-sans);
  vertical-align: baseline;
}

.year:hover { background: white }
