.piece { pointer-events: none }
.piece rect { fill: var(--family); stroke: var(--ink) }
.prize { font-size: 46px; text-anchor: middle; dominant-baseline: central }

@media (prefers-reduced-motion: reduce) { .piece { display: none } }
