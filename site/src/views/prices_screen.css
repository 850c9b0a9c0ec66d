.columns { align-items: start; }
.card { --gap: 0.5rem; }
h2 { font-size: 1.35rem; }
label { display: flex; justify-content: space-between; align-items: center; gap: 1rem; font-weight: 400; }
.input { flex: none; width: 7rem; padding-inline-start: 0.6rem; }
input { text-align: end; font-variant-numeric: tabular-nums; }
