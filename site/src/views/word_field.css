.keys { display: flex; gap: 0.4rem; }
.keys input, .keys button { height: 2.6rem; }
.keys button { width: 2.6rem; flex: none; }

.keys input { flex: 1; min-width: 0; font: 700 1.15rem ui-monospace, monospace; letter-spacing: 0.08em; }
.keys input::placeholder { font: 400 1rem var(--font-sans); letter-spacing: 0; }

#complaint { margin: 0; font-weight: 600; }
#complaint:empty { position: absolute; }

/* The list keeps its height as it changes, so that the buttons under it stay where they are. */
.offers { display: grid; min-height: 9.8rem; }
.offers > p { margin: auto; padding: 0 1rem; color: var(--muted-foreground); text-align: center; }

.verdict strong { display: block; margin-bottom: 0.25rem; color: var(--foreground); font: italic 700 1.3rem var(--font-heading); }
.verdict .matched { color: var(--match); }

.offers :global([role="listbox"]) {
  display: grid;
  grid-template: repeat(5, 1.8rem) / repeat(2, minmax(0, 1fr));
  grid-auto-flow: column;
  gap: 0.2rem 0.5rem;
  max-height: none;
  margin: 0;
  padding: 0;
}

.offers :global([role="option"]) {
  display: flex;
  align-items: center;
  justify-content: space-between;
  gap: 0.25rem;
  min-height: 0;
  padding: 0 0.5rem;
  font-size: clamp(0.85rem, 3.7cqw, 1.15rem);
  cursor: pointer;
}

.offers :global([aria-selected="true"]) { color: var(--primary-text); background: color-mix(in srgb, var(--ribbon) 12%, transparent); }
.offers small { color: var(--muted-foreground); font-size: 0.78rem; white-space: nowrap; }

/* In a narrow panel a long word shrinks to fit beside its error. */
.offers :global(svg) { flex: 0 1 auto; min-width: 0; }

@container (max-width: 27rem) {
  .offers :global([role="listbox"]) { grid-template-rows: repeat(5, 2.2rem); }
  .offers { min-height: 11.8rem; }
  .offers small { font-size: 0.7rem; }
}
