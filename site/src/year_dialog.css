.year-dialog { width: min(23rem, 100vw - 2rem); padding: 1rem; background: var(--paper) }
form { gap: 0.6rem }
h2 { margin: 0; font: bold clamp(1.15rem, 5.6vw, 1.4rem) / 1.15 var(--font-heading) }
input { font-size: 1.25rem }
#year-refusal { margin: 0; color: var(--red) }

/* A touch screen's controls are larger, and there's no height to spare for a second row of them. */
footer { flex-wrap: nowrap; padding: 0; border: none }
