/* The wheel stands at the foot of the screen, even when a full board makes the page longer. */
.stage { grid-area: stage; position: sticky; bottom: 1.25rem; align-self: end; display: grid; justify-items: center }

/* The button makes room for the Constable beside it. */
.stage { --lever-width: min(21rem, 80%); --lever-height: 3.75rem }
.watched { --lever-width: min(21rem, 80%, 70% + 1.4rem); container-type: inline-size }

/* This has no box of its own, so it hears only presses on the wheel and the button. */
.pressable { display: contents }

.wheel-box {
  width: min(100%, max(9rem, (100dvh - 11.5rem) * 0.9));
  cursor: pointer;
  user-select: none;
  touch-action: manipulation;
  -webkit-tap-highlight-color: transparent;
}

#lever {
  position: relative;
  width: var(--lever-width);
  height: var(--lever-height);
  margin-top: -1.25rem;
  border: 3px solid var(--ink);
  border-radius: 1rem;
  background: var(--gold);
  box-shadow: 0 5px 0 var(--ink);
  color: var(--ink);
  font: bold 1.6rem var(--font-heading);
  user-select: none;
  touch-action: manipulation;
  transition: none;
}

#lever.stop { background: var(--red); color: white }
#lever[aria-disabled="true"] { background: var(--paper); color: var(--ink); opacity: 1 }
#lever:active { translate: 0 4px; box-shadow: 0 1px 0 var(--ink) }

[aria-disabled="true"] kbd { display: none }
kbd { border: 1px solid; background: none; color: inherit; font-size: 0.75rem }

@media (hover: none) or (width < 40rem) { kbd { display: none } }

/* The crowd is underneath here, so the wheel stands at the top, and scrolls away with the page. */
@media (width < 40rem) and (orientation: landscape) { .stage { align-self: start } }

@media (height < 30rem) {
  .stage { --lever-height: 2.6rem }
  #lever { font-size: 1.2rem }
}

/* The header is one row here, which leaves more of the height for the wheel. */
@media (height < 30rem) and (width >= 30rem) { .wheel-box { width: min(100%, max(9rem, (100dvh - 8rem) * 0.9)) } }
