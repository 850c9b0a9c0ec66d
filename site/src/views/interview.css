.interview { display: grid; grid-template-columns: minmax(0, 1fr); gap: 2rem; counter-reset: step; }
.step { display: grid; grid-template-columns: minmax(0, 1fr); gap: 0.9rem; counter-increment: step; }

h2 { display: flex; align-items: center; gap: 0.65rem; font-size: 1.35rem; }

h2::before {
  content: counter(step);
  display: grid;
  flex: none;
  place-items: center;
  width: 1.8rem;
  height: 1.8rem;
  border-radius: 50%;
  background: var(--tape);
  color: var(--ink);
  font: 700 0.95rem var(--font-sans);
}

.zones { border: 1px solid var(--border); border-radius: 0.75rem; background: var(--card); }
.garments { display: grid; grid-template-columns: repeat(4, minmax(0, 1fr)); gap: 0.5rem; }
.choices { display: flex; flex-wrap: wrap; gap: 0.4rem; }

fieldset { margin: 0; padding: 0; border: 0; }
legend { margin-bottom: 0.4rem; padding: 0; font-size: 1em; font-weight: 600; }
.start-over { justify-self: start; }
.revising { padding: 0.6rem 0.9rem; border-radius: 0.75rem; background: var(--tape); color: var(--ink); }
