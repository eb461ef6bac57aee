section { display: grid; gap: 0.4rem; }

dl {
  display: grid;
  grid-template-columns: repeat(10, auto);
  gap: 0 1px;
  margin: 0;
  overflow: hidden;
  border-radius: 6px;
  background: var(--paper);
  color: var(--ink);
}

dl > div { display: block; }
dt { color: inherit; font-size: 0.8rem; font-weight: 600; line-height: 1.4rem; text-align: center; }

dd {
  display: flex;
  align-items: center;
  justify-content: center;
  height: 2rem;
  margin: 0;
  font-size: min(3.4cqw, 1.15rem);
}

small { color: #655c52; font-size: 0.72rem; }
p { margin: 0; padding: 0 0.25rem; color: var(--muted-foreground); font-size: 0.82rem; }
