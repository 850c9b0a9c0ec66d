.controls { margin-top: 0.35rem; outline: none; }
form { display: grid; grid-template-columns: minmax(0, 1fr); gap: 0.6rem; padding: 0.75rem; border-radius: 0.75rem; background: var(--paper); }
h4 { margin: 0; }
textarea { min-height: 0; }
.input { max-width: 10rem; }

@media print {
  .controls, .update-first { display: none; }
}
