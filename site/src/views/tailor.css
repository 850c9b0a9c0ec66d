.controls { margin-top: 0.35rem; outline: none; }
form { display: grid; grid-template-columns: minmax(0, 1fr); gap: 0.6rem; padding: 0.75rem; border-radius: 0.75rem; background: var(--paper); }
h4 { margin: 0; }
textarea { min-height: 0; }
.input { max-width: 10rem; padding-inline-start: 0.6rem; }
.since { padding: 0.6rem 1.25rem; border-inline-start: 6px solid var(--tape); }

@media print {
  .controls, .update-first { display: none; }
}
