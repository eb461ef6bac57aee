.empty { min-height: min(24rem, 100dvh - 26rem); align-content: center; border: 2px dashed var(--border); border-radius: 8px; }
.print { border-radius: 6px; }
.stack > .print { width: 8rem; }
