.page {
  position: relative;
  isolation: isolate;
  overflow: clip;
  color: var(--ink);
  display: grid;
  grid-template: auto 1fr / minmax(0, 1fr);
  gap: 0.5rem;
  min-height: 100dvh;
  padding: 2.6rem max(1rem, 50vw - 38rem) 1.25rem;
}

.top { display: flex; flex-wrap: wrap; gap: 0.5rem 1rem; align-items: center; justify-content: space-between }
h1 { margin: 0; font: bold clamp(1.3rem, 5.6vw, 2.25rem) / 1.1 var(--font-heading) }
h1 em { color: var(--red) }

.fairground {
  display: grid;
  grid-template: "stage ." 1fr "stage board" auto "stage ." 1fr "stage crowd" auto / minmax(0, 1fr) minmax(0, min(33rem, 46%));
  column-gap: 2rem;
}

/* Half of this screen is too narrow for the five families' names. */
@media (24rem <= width < 40rem) and (orientation: landscape) {
  .fairground { grid-template: "stage board" auto "crowd crowd" 1fr / minmax(0, 1fr) minmax(0, 46%) }
}

@media (width < 24rem) or ((width < 52rem) and (orientation: portrait)) {
  .fairground { grid-template: "stage" auto "board" auto "crowd" 1fr / minmax(0, 1fr); row-gap: 1.1rem }
}

@media (height < 30rem) { h1 { font-size: 1.3rem } }

@media (height < 30rem) and (width >= 30rem) {
  .top { flex-wrap: nowrap }
  h1 { flex: 1 0 8.5rem; font-size: clamp(1rem, 2.6vw, 1.3rem) }
}
