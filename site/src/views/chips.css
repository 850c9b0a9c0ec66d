.choice {
  position: relative;
  display: inline-flex;
  justify-content: center;
  padding: 0.5rem 0.85rem;
  border: 1px solid var(--border);
  border-radius: 2rem;
  background: var(--card);
  white-space: nowrap;
}

.choice:has(:global(svg)) { flex-direction: column; align-items: center; gap: 0.3rem; padding: 0.6rem 0.3rem 0.4rem; border-radius: 0.75rem; }
.choice:hover { border-color: var(--primary); }
.choice:has(:focus-visible) { outline: 2px solid var(--ring); outline-offset: 2px; }

.choice:has(:checked) {
  border-color: transparent;
  background: var(--chosen, var(--primary));
  color: var(--chosen-text, var(--primary-foreground));
}

/* The real radio button lies unseen over the whole chip. */
input { position: absolute; inset: 0; width: 100%; height: 100%; margin: 0; opacity: 0; cursor: pointer; }

@media (forced-colors: active) {
  .choice:has(:checked) { border: 3px solid Highlight; }
}
