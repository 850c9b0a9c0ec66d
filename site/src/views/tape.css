/* The tape has 24 cells, one for each quarter inch, with a tick in the middle of each. The thumb is
   one cell wide, so that it stops on the ticks. */
.tape {
  position: relative;
  flex: 1 1 12rem;
  height: 2.5rem;
  container-type: inline-size;
  border-radius: 0.2rem;
  background:
    linear-gradient(90deg, transparent calc(50% - 0.5px), var(--ink) 0 calc(50% + 0.5px), transparent 0)
      0 0 / calc(100% / 24) 0.55rem repeat-x,
    var(--tape);
  cursor: ew-resize;
  touch-action: pan-y pinch-zoom;
  user-select: none;
}

.numbers {
  position: absolute;
  inset: 0;
  display: grid;
  grid-template-columns: repeat(24, minmax(0, 1fr));
  color: var(--ink);
  font-size: 0.85rem;
  font-weight: 700;
  text-align: center;
}

.numbers span {
  padding-top: 1.05rem;
  background: linear-gradient(var(--ink) 0 0) top / 2px 1rem no-repeat;
}

.tape input { position: absolute; inset: 0; width: 100%; height: 100%; margin: 0; padding: 0; border-radius: 0; background: none; appearance: none; pointer-events: none; }
.tape input::-webkit-slider-runnable-track { height: 100%; background: none; }
.tape input::-moz-range-track { background: none; }

.tape input::-webkit-slider-thumb {
  box-sizing: border-box;
  width: calc(100cqw / 24);
  height: 2.5rem;
  margin-top: 0;
  border: 2px solid #b3261e;
  border-radius: 0.3rem;
  background: rgb(255 255 255 / 40%);
  box-shadow: none;
  appearance: none;
}

.tape input::-moz-range-thumb {
  box-sizing: border-box;
  width: calc(100cqw / 24);
  height: 2.5rem;
  border: 2px solid #b3261e;
  border-radius: 0.3rem;
  background: rgb(255 255 255 / 40%);
  box-shadow: none;
}

@media (max-width: 30rem) {
  .tape { flex-basis: 100%; }
}
