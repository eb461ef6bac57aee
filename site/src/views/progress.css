.progress { display: flex; align-items: center; justify-content: space-between; gap: 1rem; padding: 0 1rem; }
h2 { font: italic 700 1.5rem var(--font-heading); }
p { margin: 0; }
