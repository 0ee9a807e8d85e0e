.board {
  grid-area: board;
  display: grid;
  gap: clamp(0.4rem, 1.5vh, 1rem);
  padding: clamp(0.6rem, 2vh, 1.3rem) 1.25rem;
  border: 8px solid #a8703f;
  border-radius: 0.6rem;
  background: #29403a;
  box-shadow: 0 0 0 3px var(--ink), inset 0 0 2.5rem #0005;
  color: #f4f1e4;
}

header { display: flex; flex-wrap: wrap; align-items: baseline; justify-content: space-between }
h2 { margin: 0; font: bold 1.6rem / 1.1 var(--font-heading) }
p { margin: 0 }
header p, dt { color: #bfd3c8; font-size: 0.8rem }
dl { display: flex; flex-wrap: wrap; justify-content: space-between; gap: 0.5rem; margin: 0 }
dl > div { flex: 1 1 min-content; max-width: max-content } /* The labels wrap before the row does. */
dd { margin: 0; font: bold 2.1rem / 1.1 var(--font-heading); font-variant-numeric: lining-nums }
.score dd, strong { color: var(--gold) }
.record { min-height: 4.2rem; font-size: 1rem; line-height: 1.4 }
.board :global(.year:focus-visible) { outline-color: var(--gold) }

@media (width < 40rem) {
  .board { padding-inline: 0.7rem }
  h2 { font-size: 1.25rem }
  dd { font-size: 1.6rem }
  .record { font-size: 0.9rem }
}
