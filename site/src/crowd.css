.crowd { grid-area: crowd; align-self: end; padding-top: 0.75rem }

.bubble {
  position: relative;
  display: grid;
  place-items: center;
  min-height: 3.3rem;
  padding: 0.3rem 0.9rem;
  border: 3px solid var(--ink);
  border-radius: 1rem;
  background: white;
}

.bubble p { margin: 0; font: italic 1.1rem / 1.15 var(--font-heading); text-align: center }

.tail {
  position: absolute;
  top: 100%;
  width: 16px;
  height: 16px;
  border: solid var(--ink);
  border-width: 0 3px 3px 0;
  background: white;
  transform: translate(-50%, -6px) rotate(45deg);
  transition: left 0.25s;
}

ul { display: grid; grid-template-columns: repeat(5, 1fr); align-items: end; gap: 0.25rem; margin: 0.6rem 0 0; padding: 0 }
li { display: grid; justify-items: center; margin: 0; line-height: 1.2 }
b { font: bold clamp(0.8rem, 1.5vw, 1.05rem) var(--font-heading) }
small { color: var(--ink); font-size: 0.8rem }
.figure { width: min(100%, 13vh) }
.cheering .figure { animation: hop 0.2s ease-out infinite alternate }

@keyframes hop { to { translate: 0 -10px } }
