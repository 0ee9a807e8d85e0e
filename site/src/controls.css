.toolbar { display: flex; gap: 0.35rem }

.tool {
  padding-inline: 0.7rem;
  border: 2px solid var(--ink);
  border-radius: 0.7rem;
  background: var(--paper);
  color: var(--ink);
}

.tool:hover { background: white }
.tool[aria-pressed="true"] { background: var(--ink); color: var(--gold) }
.help { max-width: min(34rem, 100vw - 2rem); background: var(--paper) }
.help h2 { font: bold 1.7rem var(--font-heading); outline: none }
.help p { margin-block: 0.5rem; color: var(--ink); font-size: 1rem }

@media (width < 40rem) {
  .toolbar { width: 100%; gap: 0.25rem }
  .tool { flex: 1; flex-direction: column; gap: 0.1rem; padding: 0.3rem 0; font-size: 0.72rem }
}

@media (height < 30rem) { .tool { gap: 0.2rem; padding-inline: 0.35rem; font-size: 0.75rem } }
