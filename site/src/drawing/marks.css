.let_out { --chalk: var(--tape); }
.take_in { --chalk: #9ed0f5; }

.chalk, .tag rect { fill: var(--chalk); stroke: var(--ink); stroke-width: 0.7; }
.needle { stroke: #6c757b; stroke-width: 1.3; stroke-linecap: round; }
.head { fill: #d6342a; stroke: #fff; stroke-width: 0.6; }

/* A tag's width is worked out for this font. */
text { fill: var(--ink); font: 700 11.5px Arial, "Liberation Sans", sans-serif; text-anchor: middle; }

.doubt circle { fill: #6b655a; stroke: #fff; stroke-width: 1.5; }
.doubt.ask circle { fill: #a86a00; }
.doubt.no circle { fill: #b3261e; }
.doubt text { fill: #fff; font-size: 13px; }

@media screen and (prefers-reduced-motion: no-preference) {
  .mark { animation: pin-in 250ms ease-out; }
}

@keyframes pin-in {
  from { opacity: 0; translate: 0 -6px; }
}
