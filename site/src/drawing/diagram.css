.diagram {
  background:
    linear-gradient(rgb(255 255 255 / 7%) 1px, transparent 0) center / 1.5rem 1.5rem,
    linear-gradient(90deg, rgb(255 255 255 / 7%) 1px, transparent 0) center / 1.5rem 1.5rem,
    var(--mat);
  color: #d5e8e1;
  break-inside: avoid;
}

svg { display: block; width: 100%; max-height: 27rem; padding-top: 0.5rem; }
.side { fill: currentColor; font: italic 14px var(--font-heading); }
figcaption { margin: 0; padding: 0 1.25rem 0.7rem; color: inherit; font-size: 0.8rem; text-align: center; text-wrap: balance; }

@media print {
  .diagram { background: none; color: var(--ink); }
}
