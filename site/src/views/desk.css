.desk {
  display: grid;
  grid-template-columns: minmax(0, 1fr);
  gap: 0.65rem;
  padding: 0.75rem 1rem 1rem;
  border: 1px solid var(--border);
  border-radius: 8px;
  background: var(--card);
}

header, .row-number { display: flex; align-items: center; }
header { justify-content: space-between; gap: 0.5rem; }
h2 { margin: 0; min-width: 3.6em; font-size: 1.35rem; white-space: nowrap; }

.row { --gap: 0.4rem; }
.row button[aria-pressed="true"] { background: #1f7a4d; color: white; }

@container (max-width: 27rem) {
  .desk { gap: 0.3rem; padding: 0.25rem 0.6rem 0.7rem; }
  h2 { font-size: 1.15rem; }
  .figures { gap: 0.7rem; }
  .row button { flex: 1 0 40%; }
}

/* Where the figures are short of room, their labels wrap. Failing that, they go under the number. */
@container (max-width: 24rem) {
  header { flex-wrap: wrap; gap: 0 0.25rem; }
  .figures { flex: 1 0 9.75rem; align-items: end; justify-content: end; gap: 0.5rem; }
  .figures dt { line-height: 1.1; white-space: normal; }
  .figures dd { font-size: 1.15rem; }
}
