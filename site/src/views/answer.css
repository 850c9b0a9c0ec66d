.headline {
  display: flex;
  align-items: center;
  gap: 1rem;
  padding: 0.9rem 1.25rem;
  background: color-mix(in srgb, var(--tone) 11%, var(--card));
}

.headline :global(svg) { flex: none; width: 2.4rem; height: 2.4rem; color: var(--tone); }
h2 { color: var(--tone); font-size: 1.8rem; line-height: 1.15; }

.clips { display: flex; align-items: center; gap: 0.5rem; padding: 0.6rem 1.25rem; background: var(--tape); color: var(--ink); font-weight: 700; }
.clips :global(svg) { flex: none; }

.finding { display: grid; gap: 0.35rem; padding: 0.85rem 1.25rem; border-top: 1px dashed var(--border); break-inside: avoid; }
.finding header { display: flex; align-items: baseline; justify-content: space-between; gap: 1rem; }
.finding button { justify-self: start; margin-top: 0.25rem; }
h3 { font-size: 1.15rem; }

.verdict {
  padding: 0.1rem 0.65rem;
  border-radius: 1rem;
  background: color-mix(in srgb, var(--tone) 12%, var(--card));
  color: var(--tone);
  font-size: 0.85rem;
  font-weight: 600;
  white-space: nowrap;
}

.reason { color: var(--tone); }
.ruling { overflow-wrap: anywhere; white-space: pre-line; }
.ruling strong { color: var(--tone); }
.lapsed { margin: 0; }
.piecing { display: flex; align-items: center; gap: 0.5rem; padding: 0.6rem 1.25rem; border-top: 1px dashed var(--border); }
.piecing :global(svg) { flex: none; }
.pins { margin: 0; padding: 0; }
.pins li { display: flex; justify-content: space-between; gap: 1rem; margin: 0; }
.sum { display: grid; margin-inline-start: auto; text-align: end; }
.sum strong { font-size: 1.4rem; line-height: 1.2; }
