.carriage {
  --cell: 1.3rem;

  display: flex;
  gap: 0.5rem;
  padding: 0.45rem 0 0.2rem 0.6rem;
  border-radius: 6px;
  background: var(--paper);
  color: var(--ink);
  box-shadow: inset 0 0 0 1px rgb(0 0 0 / 0.08);
}

.legend, .cell { display: grid; grid-template-rows: 1.5rem 2.1rem 1.2rem; align-items: center; }
.legend { color: #655c52; font-size: 0.72rem; white-space: nowrap; }

.window {
  container-type: inline-size;
  flex: 1;
  overflow: clip;
  mask: linear-gradient(90deg, transparent, #000 0.3rem calc(100% - 0.7rem), transparent);
}

/* The caret is kept a third of the way across, until an end of the row comes into view. */
.cells {
  display: flex;
  width: max-content;
  padding-inline: 0.3rem;
  translate: min(0px, max(100cqw - var(--columns) * var(--cell) - 1rem, 33cqw - var(--caret) * var(--cell)));
}

@media (prefers-reduced-motion: no-preference) {
  .cells { transition: translate 220ms ease-out; }
}

.cell { position: relative; width: var(--cell); text-align: center; cursor: pointer; }
.cell:hover { background: rgb(0 0 0 / 0.05); }
.caret { box-shadow: inset 2px 0 var(--ribbon); }

.hinted::after {
  content: "";
  position: absolute;
  inset: 3.47rem 0 auto;
  height: 3px;
  background: #1f7a4d;
}

.shade { margin-inline: 0.5px; font-size: 0.8rem; font-weight: 600; line-height: 1.5rem; }
.letter { display: flex; justify-content: center; font-size: calc(var(--cell) * 4 / 3); }
.fixed .letter { color: var(--message-ink); }
.penciled .letter { color: var(--ribbon); }
.offered .letter { opacity: 0.6; }

.excess { color: #655c52; font-size: 0.72rem; }
.excess.far { color: var(--ribbon); font-weight: 700; }
