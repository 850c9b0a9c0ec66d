.how { display: flex; flex-wrap: wrap; align-items: center; justify-content: center; gap: 0.5rem 1rem; }
.how svg { flex: none; width: 11rem; }
.how figcaption { flex: 1 1 16rem; margin: 0; color: var(--muted-foreground); font-size: 0.875rem; }
.how path { fill: none; stroke-linecap: round; }
.how text { fill: var(--foreground); font-size: 13px; text-anchor: middle; }
.cloth { stroke: var(--primary-text); stroke-width: 5; }
.thread { stroke: var(--no); stroke-width: 2.5; }
.rule { stroke: var(--foreground); }

.folds { display: grid; gap: 0.5rem; padding: 0.75rem 0.9rem; border: 1px solid var(--border); border-radius: 0.75rem; background: var(--card); }
.fold { display: grid; grid-template-columns: 1fr 9.5rem 1fr; align-items: center; gap: 0.3rem 0.9rem; }
.bar { display: flex; height: 0.5rem; overflow: hidden; border-radius: 0.25rem; background: var(--muted); }
.kept { background: repeating-linear-gradient(135deg, #8f887b 0 2px, transparent 0 4px); }
.used { background: var(--tape); }
.left-over { background: var(--primary-text); }

@media (max-width: 34rem) {
  .fold { grid-template-columns: 1fr 9.5rem; }
  .gauge { grid-column: 1 / -1; }
}
