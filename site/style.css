@import "stet/look";

@palette { color: #c2362f; gray: warm }

:root {
  --ink: #33241f;
  --paper: #fdf6e3;
  --red: #c2362f;
  --gold: #ffcd38;
  --font-heading: "Iowan Old Style", "Palatino Linotype", Palatino, Georgia, "Liberation Serif", serif;
}

.family-luckhurst { --family: var(--gold) }
.family-bramley { --family: #f4847c }
.family-pike { --family: #6fb4ec }
.family-finch { --family: #62c49b }
.family-tolley { --family: #d7b8f3 }

dialog.confirm { background: var(--paper) }
dialog.confirm h2 { font: bold 1.4rem var(--font-heading) }

/* The wheel has to turn, but nothing else needs to move. */
@media (prefers-reduced-motion: reduce) {
  * { animation: none !important; transition: none !important }
}
