.keys { display: flex; gap: 0.4rem; }
.keys input, .keys button { height: 2.6rem; }
.keys button { width: 2.6rem; flex: none; }

.keys input { flex: 1; min-width: 0; font: 700 1.15rem ui-monospace, monospace; letter-spacing: 0.08em; }
.keys input::placeholder { font: 400 1rem var(--font-sans); letter-spacing: 0; }

#complaint { margin: 0; font-weight: 600; }
#complaint:empty { position: absolute; }
