.counter {
  display: grid;
  grid-template-columns: minmax(0, 1fr);
  align-items: start;
  gap: 2rem 2.5rem;
}

.result {
  overflow: clip;
  border: 1px solid var(--border);
  border-radius: 0.9rem;
  background: var(--card);
  box-shadow: 0 12px 32px -18px rgb(51 41 28 / 45%);
}

.examples { display: flex; flex-wrap: wrap; gap: 0.5rem; padding: 1rem 1.25rem; }
.examples p { flex-basis: 100%; }
.examples button { flex: 1 1 8rem; height: auto; padding-block: 0.5rem; white-space: normal; }

@media (min-width: 60rem) {
  .counter { grid-template-columns: minmax(0, 1fr) minmax(0, 1fr); }
  .result { position: sticky; top: 1rem; max-height: calc(100dvh - 2rem); overflow-y: auto; }
}
