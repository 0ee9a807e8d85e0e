/* He's at the very foot of the stage, which is the last of it to scroll away. */
.constable {
  --size: clamp(2.3rem, min(14cqi, 16dvh), 5.5rem);
  position: absolute;
  bottom: 0;
  left: calc(50% + max(var(--lever-width) / 2 + 0.25rem, min(36cqi, 30dvh - 2rem))); /* Clear of the button and the wheel. */
  width: var(--size);
  user-select: none;
}

svg { display: block; width: 100%; stroke: var(--ink); stroke-width: 2.2; stroke-linejoin: round }
.uniform { fill: #2f3f73 }
.boots { fill: var(--ink) }
.skin { fill: #f3c3a2 }
.silver { fill: #e9e6e1; stroke-width: 1 }
.white { fill: white; stroke-width: 1.4 }
.whiskers { fill: #a8572c; stroke-width: 1.4 }

.sign {
  position: absolute;
  inset: 52% 0 auto;
  margin: 0;
  padding-top: 0.15em;
  border: 2px solid var(--ink);
  border-radius: 0.25rem;
  background: white;
  color: var(--ink);
  font: bold calc(0.31 * var(--size)) / 1 var(--font-heading);
  font-variant-numeric: lining-nums;
  text-align: center;
}

.sign b { display: block; color: var(--red); font-size: 1.6em }

.objection {
  position: absolute;
  bottom: 0;
  left: calc(50% - var(--lever-width) / 2);
  display: grid;
  place-items: center;
  width: var(--lever-width);
  min-height: var(--lever-height);
  margin: 0;
  padding: 0 0.2rem;
  border: 3px solid var(--ink);
  border-radius: 1rem;
  background: white;
  color: var(--ink);
  font: italic bold clamp(0.75rem, min(6.4cqi, 4.4dvh), 1.3rem) / 1.1 var(--font-heading);
  text-align: center;
  text-wrap: balance;
}

/* The tail points up at him. */
.objection::after {
  content: "";
  position: absolute;
  right: -0.3rem;
  bottom: calc(100% - 0.3rem);
  width: 1.6rem;
  height: 1.1rem;
  background: var(--ink);
  clip-path: polygon(0 70%, 100% 0, 65% 100%);
}
