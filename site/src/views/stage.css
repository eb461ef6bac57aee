.stage { display: grid; grid-template-columns: minmax(0, 1fr); gap: 0.6rem; }

canvas {
  display: block;
  width: 100%;
  height: auto;
  aspect-ratio: 1;
  border-radius: 6px;
  background: #24423b;
}

.distance { display: flex; align-items: center; gap: 0.75rem; }
.distance input { flex: 1; min-width: 0; }
