.empty { min-height: 24rem; align-content: center; border: 2px dashed var(--border); border-radius: 8px; }
.print { border-radius: 6px; }
.stack > .print { width: 8rem; }
