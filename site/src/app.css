/*
The fairground has three layouts.
- Side by side, for a computer, or a tablet or large phone held sideways. The wheel is on the left,
  and the board is above the crowd on the right.
- Crowd below, for a small phone held sideways, from 24rem up to 40rem wide. The board is beside the
  wheel, and the crowd runs under both.
- One column, for an upright screen under 52rem wide, and any screen under 24rem.

These are all the sizes at which any style sheet changes. layout_helpers.tests has them too, so that
the tests try both sides of each.
  Under 22rem wide (352px)   The toolbar spreads into the page's margins.
  Under 24rem (384px)        One column, even sideways.
  Under 30rem (480px)        The title and the toolbar don't share a row, even on a short screen.
  Under 40rem (640px)        The crowd goes below if it's sideways. The board's type is smaller, and
                             the big button doesn't say "Space".
  Under 44rem (704px)        The newsletter has one column.
  Under 46rem (736px)        The toolbar fills its row, with labels under its icons.
  Under 52rem (832px)        One column, if it's upright.
  Under 30rem high (480px)   The title, the tools and the big button shrink, to make room for the wheel.
*/

.page {
  position: relative;
  isolation: isolate;
  overflow: clip;
  color: var(--ink);
  display: grid;
  grid-template: auto 1fr / minmax(0, 1fr);
  gap: 0.5rem;
  min-height: 100dvh;
  padding: 2.6rem max(1rem, 50vw - 38rem) 1.25rem;
}

.top { display: flex; flex-wrap: wrap; gap: 0.5rem 1rem; align-items: center; justify-content: space-between }
h1 { margin: 0; font: bold clamp(1.3rem, 5.6vw, 2.25rem) / 1.1 var(--font-heading) }
h1 em { color: var(--red) }

.fairground {
  display: grid;
  grid-template: "stage ." 1fr "stage board" auto "stage ." 1fr "stage crowd" auto / minmax(0, 1fr) minmax(0, min(33rem, 46%));
  column-gap: 2rem;
}

/* Half of this screen is too narrow for the five families' names. */
@media (24rem <= width < 40rem) and (orientation: landscape) {
  .fairground { grid-template: "stage board" auto "crowd crowd" 1fr / minmax(0, 1fr) minmax(0, 46%) }
}

@media (width < 24rem) or ((width < 52rem) and (orientation: portrait)) {
  .fairground { grid-template: "stage" auto "board" auto "crowd" 1fr / minmax(0, 1fr); row-gap: 1.1rem }
}

@media (height < 30rem) { h1 { font-size: 1.3rem } }

@media (height < 30rem) and (width >= 30rem) {
  .top { flex-wrap: nowrap }
  h1 { flex: 1 0 8.5rem; font-size: clamp(1rem, 2.6vw, 1.3rem) }
}
