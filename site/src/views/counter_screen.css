.counter {
  display: grid;
  grid-template-columns: minmax(0, 1fr);
  align-items: start;
  gap: 2rem 2.5rem;
}

.result {
  overflow: clip;
  border: 1px solid var(--border);
  border-radius: 0.9rem;
  background: var(--card);
  box-shadow: 0 12px 32px -18px rgb(51 41 28 / 45%);
}

.answer-bar {
  position: sticky;
  bottom: 0.5rem;
  display: flex;
  align-items: center;
  gap: 0.75rem;
  margin-top: 1rem;
  padding: 0.5rem 0.75rem;
  border: 1px solid var(--border);
  border-radius: 0.75rem;
  background: var(--card);
  box-shadow: 0 4px 18px rgb(0 0 0 / 25%);
}

.answer-bar button { margin-inline-start: auto; }

.examples { display: flex; flex-wrap: wrap; gap: 0.5rem; padding: 1rem 1.25rem; }
.examples p { flex-basis: 100%; }
.examples button { flex: 1 1 8rem; height: auto; padding-block: 0.5rem; white-space: normal; }

@media (min-width: 60rem) {
  .counter { grid-template-columns: minmax(0, 1fr) minmax(0, 1fr); }
  .result { position: sticky; top: 1rem; }
  .result > :global(.lead) { position: sticky; top: 0; z-index: 1; }
  .answer-bar { display: none; }
}
