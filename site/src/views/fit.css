.fit {
  display: flex;
  flex-wrap: wrap;
  align-items: center;
  justify-content: space-between;
  gap: 0.6rem 0.4rem;
  padding: 0.65rem 0.9rem;
}

.fit:not(:first-child) { border-top: 1px dashed var(--border); }
.fits { --chosen: var(--muted); --chosen-text: var(--foreground); }
.directions { display: grid; flex: 0 1 18rem; grid-template-columns: 3fr 2fr 3fr; gap: 0.3rem; }
.amount, .hint { flex-basis: 100%; }
.amount { display: flex; flex-wrap: wrap; align-items: center; justify-content: center; gap: 0.5rem; }

output { width: 4rem; font-size: 1.15rem; font-weight: 700; text-align: center; }

@media (max-width: 30rem) {
  .directions { flex-basis: 100%; }
}
