.toolbar { display: flex; gap: 0.35rem }

.tool {
  padding-inline: 0.7rem;
  border: 2px solid var(--ink);
  border-radius: 0.7rem;
  background: var(--paper);
  color: var(--ink);
}

.tool:hover { background: white }
.tool[aria-pressed="true"] { background: var(--ink); color: var(--gold) }
.help { width: 34rem; max-width: min(34rem, 100vw - 2rem); background: var(--paper) }
.help h2 { font: bold 1.7rem var(--font-heading); outline: none }
.help p { margin-block: 0.5rem; color: var(--ink); font-size: 1rem }

@media (height < 30rem) { .tool { gap: 0.2rem; padding-inline: 0.35rem; font-size: 0.75rem } }

@media (width < 46rem) {
  .toolbar { width: 100%; gap: 0.15rem }
  .tool { flex: auto; flex-direction: column; gap: 0.1rem; padding: 0.3rem 0; font-size: 0.72rem }
}

@media (width < 22rem) { .toolbar { flex: none; width: calc(100% + 1rem); margin-inline: -0.5rem } }
