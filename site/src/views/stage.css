.stage { display: grid; grid-template-columns: minmax(0, 1fr); gap: 0.6rem; }

canvas {
  display: block;
  width: 100%;
  height: auto;
  aspect-ratio: 1;
  border-radius: 6px;
  background: #24423b;
}

/* The tone goes under the slider where there's no room beside it. */
.controls { display: flex; flex-wrap: wrap; gap: 0.5rem 1rem; }

.distance { display: flex; flex: 100 1 17rem; min-width: 0; align-items: center; gap: 0.75rem; }
.distance input { flex: 1; min-width: 0; }

/* In one column, the canvas leaves room on the screen for its controls. */
@media (max-width: 54rem) {
  .easel { width: min(100%, 100svh - 7rem); margin-inline: auto; }
}

@media (max-width: 34rem) {
  .stage, .controls { row-gap: 0.25rem; }
}

/* On a phone that's held sideways, the canvas and the controls each join one of the page's columns. */
@media (min-width: 35rem) and (max-height: 34rem) {
  .stage { display: contents; }
  .easel { position: sticky; top: 0.5rem; grid-row: span 2; width: 100%; }
}
