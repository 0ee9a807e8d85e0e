section {
  grid-column: 1 / -1;
  display: grid;
  grid-template-columns: repeat(auto-fit, minmax(min(100%, 20rem), 1fr));
  gap: 1rem 2rem;
  align-items: center;
  padding-top: 0.8rem;
  border-top: 4px double;
}

section :global(:is(table, tr, th, td)) { background: var(--paper) }
section :global(:is(th, td)) { height: auto; padding: 0.35rem 0.2rem; font-size: clamp(0.8rem, 3.4vw, 1rem) }

.verdict { display: grid; gap: 0.6rem; justify-items: start }
h3 { margin: 0; color: var(--red); font: italic bold 1.7rem var(--font-heading) }
p { margin: 0 }
button { border: 2px solid var(--ink); font: bold 1rem var(--font-heading) }
