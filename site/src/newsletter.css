#newsletter {
  display: grid;
  grid-template-columns: minmax(0, 3fr) minmax(0, 2fr);
  gap: 0.8rem 1.4rem;
  place-self: center;
  width: min(100%, 60rem);
  padding: 1.1rem clamp(1rem, 3vw, 2rem) 0;
  border: 3px solid var(--ink);
  outline: none;
  scroll-margin-top: 100dvh; /* Taking the focus mustn't scroll the toolbar away. */
  background: var(--paper);
  box-shadow: 8px 8px 0 #33241f44;
  font: 1.05rem / 1.35 var(--font-heading);
  animation: hot-off-the-press 0.7s ease-out;
}

@keyframes hot-off-the-press { from { transform: rotate(-360deg) scale(0.05) } }

header, h2, footer { grid-column: 1 / -1; text-align: center }
p, h2, h3 { margin: 0 }
h2 { font: bold clamp(1.6rem, 4vw, 2.6rem) / 1.05 var(--font-heading); text-transform: uppercase }

h3, .dateline { font: bold 0.8rem / 1.7 var(--font-heading); letter-spacing: 0.1em; text-transform: uppercase }
h3 { border-bottom: 1px solid }
.masthead { font: italic bold clamp(2rem, 4vw, 2.5rem) / 1.2 var(--font-heading) }
.dateline { padding-block: 0.2rem; border-top: 1px solid; border-bottom: 4px double }

article, aside { display: grid; gap: 0.6rem; align-content: start }
aside { padding-left: 1.4rem; border-left: 1px solid }
.account::first-letter { float: left; padding-right: 0.3rem; font-size: 3.1rem; font-weight: bold; line-height: 0.9 }
.letter b { display: block; font-size: 0.9rem; text-align: right }

.photograph {
  display: grid;
  grid-template-columns: repeat(5, 1fr);
  padding: 0.4rem 6% 0;
  border: 2px solid;
  background: radial-gradient(#33241f44 1px, #e9dfc6 1.2px) 0 0 / 5px 5px;
  filter: sepia(0.75);
}

.result { display: flex; align-items: center; justify-content: space-between }
.result b { display: block; color: var(--red); font-size: 3.4rem; line-height: 1 }
.rosette { width: 4.5rem; stroke: var(--ink); stroke-width: 1.5 }
.rosette-first { fill: var(--red) }
.rosette-second { fill: #3f7fc4 }
.rosette-third { fill: var(--gold) }
.rosette .center { fill: var(--paper) }
.rosette text { fill: var(--ink); stroke: none; font-size: 22px; font-weight: bold; text-anchor: middle }

footer {
  display: flex;
  flex-wrap: wrap;
  justify-content: center;
  gap: 0.5rem;
  padding-block: 0.8rem;
  border-top: 4px double;
  background: var(--paper);
}

.pinned { position: sticky; bottom: 0 }
footer button { min-height: 2.6rem; border: 2px solid var(--ink); font: bold 1.05rem var(--font-heading) }

@media (width < 44rem) {
  #newsletter { grid-template-columns: minmax(0, 1fr) }
  aside { padding: 0; border: none }
  .dateline { padding-block: 0.1rem; font-size: 0.7rem; line-height: 1.2; letter-spacing: 0 }
  footer button { flex: 1; padding-inline: 0.4rem; font-size: 0.9rem; white-space: normal }
}
