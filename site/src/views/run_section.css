.count { width: 5rem; font-variant-numeric: tabular-nums; text-align: right; }
.waiting:not(:focus) { border-color: var(--border); border-style: dashed; background: var(--muted); }
small { color: var(--muted-foreground); }
