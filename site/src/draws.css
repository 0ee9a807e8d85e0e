.draws { display: flex; flex-wrap: wrap; gap: 0.35rem; margin: 0; padding: 0; list-style: none }
.draws li { display: flex; flex-wrap: wrap; align-items: center; margin: 0; font: bold 0.9rem var(--font-sans) }
.draws small { padding: 0.15rem 0.35rem; border-radius: 0 4px 4px 0; background: var(--red); color: white }

.stub {
  display: flex;
  align-items: center;
  gap: 0.25rem;
  padding: 0.35rem 0.65rem;
  border-radius: 3px;
  background: var(--family);
  color: var(--ink);
  mask: radial-gradient(circle at 4px 50%, transparent 4px, black 4.5px) -4px;
}
