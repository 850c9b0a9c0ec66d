.unsaved { display: flex; flex-wrap: wrap; align-items: center; gap: 0.5rem 1rem; }
.unsaved p { flex: 1 1 16rem; }
:global(main) > .unsaved { margin-bottom: 1rem; }

@media print {
  .unsaved { display: none; }
}
