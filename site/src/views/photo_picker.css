.empty { min-height: 22rem; align-content: center; }
.stack > .print { width: 8rem; border-radius: 6px; }
