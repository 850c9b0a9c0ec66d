.ticket { width: min(66rem, 100vw - 1rem); max-width: none; gap: 0; padding: 0; background: var(--card); }
.ticket > :global(*) { margin: 0; }
.top { display: flex; flex-wrap: wrap; align-items: center; justify-content: space-between; gap: 0.75rem; padding: 1rem 1.25rem; }
h2 { font-size: 1.5rem; }
h2, .facts, .note { overflow-wrap: anywhere; }
.facts { display: flex; flex-wrap: wrap; column-gap: 1rem; }
.halves { display: grid; grid-template-columns: repeat(auto-fit, minmax(min(20rem, 100%), 1fr)); }
.notes { display: grid; gap: 0.2rem; padding: 0.85rem 1.25rem; }
.note { margin-top: 0.4rem; padding-inline-start: 0.6rem; border-inline-start: 3px solid var(--tape); white-space: pre-line; }

/* The sign takes no room, so showing it doesn't change how far there is to scroll. */
.more { position: sticky; bottom: 0; }

.more span {
  position: absolute;
  inset: auto 0 0;
  display: none;
  align-items: center;
  justify-content: center;
  gap: 0.3rem;
  padding: 0.25rem;
  background: var(--tape);
  color: var(--ink);
  font-weight: 600;
}

@media screen {
  /* The padding keeps a control that's scrolled to from ending up under the sign. */
  .ticket { container-type: scroll-state; scroll-padding-bottom: 5rem; }
}

@container scroll-state(scrollable: bottom) {
  .more span { display: flex; }
}

@media print {
  .ticket { width: 100%; zoom: 0.8; }
  .buttons { display: none; }
}
