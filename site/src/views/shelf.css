.shelf { width: min(34rem, 100vw - 1rem); max-width: none; }

header { display: flex; align-items: center; justify-content: space-between; }
h2 { margin: 0; font: 700 1.5rem var(--font-heading); }
h3 { margin: 0; font: italic 700 1.15rem/1.3 var(--font-heading); overflow-wrap: anywhere; }
p { margin: 0; }

/* The list scrolls by itself, so that Close stays in sight. */
ul { display: block; max-height: calc(100dvh - 10rem); margin-block-end: 0; padding: 0; overflow-y: auto; list-style: none; outline: none; }

.entry {
  display: grid;
  grid-template-columns: 6.25rem minmax(0, 1fr);
  grid-template-rows: 1fr auto;
  gap: 0.25rem 1rem;
  margin: 0;
  padding: 0.6rem 0.25rem 0.6rem 0;
  border-top: 1px solid var(--border);
}

.likeness { grid-row: span 2; align-self: start; aspect-ratio: 5 / 6; overflow: hidden; border-radius: 4px; background: var(--paper); }
.unreadable { display: grid; place-items: center; color: var(--ribbon); font-size: 1.75rem; }
canvas { display: block; width: 100%; height: auto; }

.about { display: flex; align-items: start; justify-content: space-between; gap: 0.25rem 1rem; }
hgroup p { color: var(--muted-foreground); font-size: 0.85rem; }
hgroup .message { color: light-dark(var(--message-ink), #c9a2ff); overflow-wrap: anywhere; }
.row { --gap: 0.4rem; }

@media (max-width: 34rem) {
  .shelf { padding-inline: 0.85rem; }
  .about { flex-direction: column; justify-content: start; min-height: 5.75rem; }
  .about :global(.figures) { text-align: start; }
}
