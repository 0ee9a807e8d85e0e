.wheel { display: block; width: 100%; overflow: visible }
.stand { fill: #a8703f; stroke: var(--ink); stroke-width: 3; stroke-linejoin: round }
.rim { fill: var(--red); stroke: var(--ink); stroke-width: 3 }
.backing { fill: var(--paper); stroke: var(--ink); stroke-width: 2 }
.bulb { fill: #fff3c4; stroke: #7d1f1a; stroke-width: 1.5 }
.hub { fill: var(--paper); stroke: var(--ink); stroke-width: 2 }

.worth circle { fill: none; stroke: var(--family); stroke-width: 5 }
.worth.won circle { fill: var(--family) }
.worth text { fill: var(--ink); font: bold 19px var(--font-heading); text-anchor: middle }
.worth .points { font-size: 52px }

.pointer path { fill: var(--paper); stroke: var(--ink); stroke-width: 3.5; stroke-linejoin: round }
.pointer circle { fill: var(--ink) }
.pointer.struck { animation: strike 0.3s ease-out }

@keyframes strike { from { translate: 0 14px } }

.tip { fill: var(--ink); stroke: var(--ink); stroke-width: 2.5; stroke-linejoin: round }
.tip path + path { fill: white }

.cordon { fill: #2f3f73; stroke: white; stroke-width: 5; stroke-linejoin: round }
.face:has(.marked) .ticket:not(.marked) { opacity: 0.3 }

.ticket { color: var(--ink) }
.paper { fill: var(--family); stroke: var(--ink); stroke-width: 1.5; stroke-linejoin: round }
.perforation { fill: none; stroke: var(--ink); stroke-width: 1.5; stroke-dasharray: 2 4; opacity: 0.55 }
.crest { font-size: 24px }
.ticket text { fill: var(--ink); font: bold 15px var(--font-heading); dominant-baseline: central }
