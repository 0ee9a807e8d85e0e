.year-dialog { width: min(23rem, 100vw - 2rem); background: var(--paper) }
form { gap: 0.6rem }
h2 { margin: 0; font: bold 1.4rem / 1.15 var(--font-heading) }
input { font-size: 1.25rem }
#year-refusal { margin: 0; color: var(--red) }
