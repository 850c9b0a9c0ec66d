.receipt { display: grid; gap: 0.5rem; padding: 0.85rem 1.25rem 1rem; border-top: 1px solid var(--border); break-inside: avoid; }
ul { display: grid; gap: 0.3rem; margin: 0; padding: 0; }
li, .total { display: flex; justify-content: space-between; gap: 1rem; margin: 0; font-variant-numeric: tabular-nums; }
li div { display: flex; flex-wrap: wrap; align-items: baseline; column-gap: 0.6rem; }
.price { white-space: nowrap; }
.total { padding-top: 0.5rem; border-top: 3px double var(--border); font-size: 1.15rem; font-weight: 700; }
