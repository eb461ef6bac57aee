.tone { display: flex; flex: 1 0 auto; align-items: center; justify-content: center; gap: 0.25rem; }
button { background: var(--card); box-shadow: inset 0 0 0 1px var(--border); }

/* The buttons stay where they are as the tone changes. */
output { min-width: 4.25em; font-weight: 600; text-align: center; white-space: nowrap; }
