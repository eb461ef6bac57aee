@import "stet/look";

@palette { color: #b3362b; gray: warm }

:root {
  --font-heading: Georgia, "Liberation Serif", serif;
  --paper: #f8f2e4;
  --ink: #1c1917;
  --ribbon: #c0271a;
  --message-ink: rgb(126 34 230);
  --match: light-dark(#1b6b43, #6fd39d);

  /* The stage is square, and with the header and the slider it just fills the window. */
  --stage: clamp(26rem, min(100dvh - 8.25rem, 52vw), 64rem);
}

html, body { background: light-dark(#efe8d8, #171c1a); }

.studio { max-width: calc(var(--stage) + 42rem); margin: auto; padding: 0 1.25rem 0.5rem; }

.studio > header {
  display: flex;
  flex-wrap: wrap;
  align-items: center;
  justify-content: space-between;
  gap: 0.5rem 1rem;
  min-height: 4.25rem;
}

.studio > header hgroup { display: flex; flex-wrap: wrap; align-items: baseline; gap: 0 1rem; }
.studio > header h1 { font-size: 1.75rem; letter-spacing: -0.01em; }
.studio > header p { margin: 0; font: italic 1rem var(--font-heading); }

main {
  display: grid;
  grid-template-columns: var(--stage) minmax(0, 1fr);
  gap: 1.5rem;
  align-items: start;
}

.toolbar { --gap: 0.25rem; }
.toolbar > :last-child { background: var(--card); box-shadow: inset 0 0 0 1px var(--border); }
.panels { container-type: inline-size; display: grid; grid-template-columns: minmax(0, 1fr); gap: 0.85rem; }

.figures { display: flex; gap: 1.25rem; margin: 0; text-align: end; white-space: nowrap; }
.figures > div { display: block; }
.figures dt { color: var(--muted-foreground); font-size: 0.78rem; }
.figures dd { margin: 0; font-size: 1.3rem; font-weight: 700; font-variant-numeric: tabular-nums; line-height: 1.2; }
.figures.matched dd { color: var(--match); }

/* This is the same blue pencil as on the sheet. */
.shade { background: rgb(58 134 208 / calc(0.04 + 0.075 * var(--shade))); }

/* A picture to work on in the dialog, with its tools beside it. */
.workbench { display: grid; grid-template-columns: minmax(0, 1fr) 13rem; gap: 1rem; align-items: start; }

@media (max-width: 34rem) {
  .workbench { grid-template-columns: minmax(0, 16rem); justify-content: center; }
}

@media (max-width: 54rem) {
  .studio { padding: 0.5rem 0.6rem 1.5rem; }
  .studio > header { padding-bottom: 0.5rem; }
  .studio > header h1 { font-size: 1.4rem; }
  main { grid-template-columns: minmax(0, 1fr); gap: 0.75rem; }
  .toolbar { flex: 1 0 18rem; }

  /* The typewriter comes straight after the sheet, so that both can be seen at once. */
  .panels > :nth-child(2) { order: -1; }
}

/* On a phone that's held sideways, the sheet stays in sight, and all else goes beside it. */
@media (min-width: 35rem) and (max-height: 34rem) {
  :root { --stage: min(100svh - 4rem, 48vw); }
  .studio { padding: 0.25rem 0.6rem 0.5rem; }
  .studio > header { min-height: 3rem; padding-bottom: 0.25rem; }
  .studio > header h1 { font-size: 1.4rem; }
  .studio > header p { display: none; }
  main { grid-template-columns: var(--stage) minmax(0, 1fr); gap: 0.5rem 0.75rem; }
  .panels > :nth-child(2) { order: -1; }
}

/* A phone's toolbar is full, so Message goes beside the title. The gaps are small, so that the word
   field is on the first screen. */
@media (max-width: 34rem) {
  .studio { padding-top: 0.25rem; }
  .studio > header { position: relative; row-gap: 0; padding-bottom: 0.25rem; }
  main { gap: 0.25rem; }
  .studio > header hgroup { min-height: 2.75rem; padding-inline-end: 5rem; }
  .toolbar > .message { position: absolute; inset-block-start: 0; inset-inline-end: 0; }
}

/* The toolbar keeps to one row, even with buttons that are big enough for a finger. */
@media (max-width: 27rem) {
  .toolbar { --gap: 0px; }
  .toolbar > :not(.icon) { padding-inline: 0.5rem; }
  .toolbar > :last-child svg { display: none; }
}
