.new-portrait { width: min(38rem, 100vw - 1rem); max-width: none; }
h2 { font: 700 1.5rem var(--font-heading); }

/* Where there's room, the dialog keeps its height from one tab to the next. */
@media (min-width: 34rem) and (min-height: 46rem) {
  .subject { min-height: 26.75rem; }
}

.sitters { display: grid; grid-template-columns: repeat(3, minmax(0, 8.4rem)); gap: 0.6rem; justify-content: center; }

.sitters button {
  display: flex;
  flex-direction: column;
  justify-content: start;
  gap: 0;
  height: auto;
  padding: 0;
  overflow: hidden;
  border-radius: 6px;
  background: var(--paper);
  color: var(--ink);
  font: italic clamp(0.8rem, 3.6vw, 0.9rem)/1rem var(--font-heading);
  text-align: center;
  white-space: normal;
}

.sitters span { align-self: stretch; margin-block: auto; padding: 0.3rem 0; }

.sitters button[aria-pressed="true"] { box-shadow: 0 0 0 3px var(--ribbon); }
.more { display: flex; margin: 0.5rem auto 0; }

.options { display: grid; grid-template-columns: 1fr 1fr; gap: 0.75rem; }

/* The buttons stay in sight when the dialog has to scroll. */
footer {
  position: sticky;
  bottom: 0;
  display: flex;
  flex-wrap: nowrap;
  align-items: center;
  gap: 0.5rem;
  padding-top: 0.5rem;
  background: var(--popover);
  box-shadow: 0 1.5rem var(--popover);
}

footer button { flex: none; }
footer small { margin-inline-end: auto; color: var(--muted-foreground); }

@media (max-width: 34rem) {
  .new-portrait { padding: 1rem 0.85rem; }

  /* Side by side, the menus are too narrow for their choices. */
  .options { grid-template-columns: 1fr; gap: 0.5rem; }
  .options label { display: flex; align-items: center; justify-content: space-between; }
  .options select { width: calc(100% - 5rem); }

  footer { flex-wrap: wrap; margin-top: 0.25rem; }
  footer small { flex-basis: 100%; }
}
