.stage { display: grid; grid-template-columns: minmax(0, 1fr); gap: 0.6rem; }

canvas {
  display: block;
  width: 100%;
  height: auto;
  aspect-ratio: 1;
  border-radius: 6px;
  background: #24423b;
}

/* The tone goes under the slider where there's no room beside it. */
.controls { display: flex; flex-wrap: wrap; gap: 0.5rem 1rem; }

.distance { display: flex; flex: 100 1 17rem; min-width: 0; align-items: center; gap: 0.75rem; }
.distance input { flex: 1; min-width: 0; }
