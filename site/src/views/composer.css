.composer { width: min(30rem, 100vw - 1rem); max-width: none; }
h2 { font: 700 1.5rem var(--font-heading); overflow-wrap: anywhere; }

textarea { display: block; width: 100%; margin-block: 0.35rem; resize: vertical; }
small { display: block; margin: 0; color: var(--muted-foreground); }

#message-refusal { margin: 0.5rem 0 0; font-weight: 600; overflow-wrap: anywhere; }
#message-refusal:empty { position: absolute; }

.forecast { display: block; margin: 0.75rem 0 0; }
.forecast > div { display: flex; align-items: baseline; justify-content: space-between; gap: 1rem; padding-block: 0.3rem; border-top: 1px solid var(--border); }
dt { color: var(--muted-foreground); }
dd { margin: 0; font-size: 1.15rem; font-weight: 700; font-variant-numeric: tabular-nums; }

@media (max-width: 34rem) {
  .composer { padding: 1rem 0.85rem; }
}
