.pad {
  position: relative;
  overflow: hidden;
  border-radius: 6px;
  box-shadow: 0 0 0 1px var(--border);
  cursor: crosshair;
  touch-action: none;
  user-select: none;
}

svg {
  position: absolute;
  inset: 0;
  width: 100%;
  height: 100%;
  fill: none;
  stroke: rgb(58 134 208 / 0.6);
  stroke-width: 0.6;
  stroke-dasharray: 1.5 2.5;
  pointer-events: none;
}

/* This shows where the keys would draw. */
.brush { display: none; stroke: var(--ribbon); stroke-width: 1.2; stroke-dasharray: none; }
.pad:focus-visible .brush { display: inline; }

.paints { display: flex; gap: 0.5rem; }

.paints button {
  width: 2rem;
  height: 2rem;
  padding: 0;
  border: 1px solid var(--input);
  border-radius: 50%;
  background: color-mix(in srgb, var(--ink) calc(var(--darkness) * 100%), var(--paper));
}

.paints button[aria-pressed="true"] { box-shadow: 0 0 0 2px var(--card), 0 0 0 4px var(--ribbon); }
.row { --gap: 0.4rem; }
