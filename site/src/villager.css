.villager {
  display: block;
  width: 100%;
  color: var(--ink);
  fill: none;
  stroke: var(--ink);
  stroke-width: 2.2;
  stroke-linecap: round;
  stroke-linejoin: round;
}

.crest { font-size: 24px }
.cloth { fill: var(--family) }
.skin { fill: #f9d7b8 }
.family-finch .skin { fill: #c48d64 }
.family-tolley .skin { fill: #e6b78d }
.cheek { fill: #e8645a55; stroke: none }
.hair { fill: #e9e6e1 }
.white { fill: white; stroke-width: 1.6 }
.pupil { fill: var(--ink); stroke: none }
