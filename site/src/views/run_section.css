.count { width: 5rem; font-variant-numeric: tabular-nums; text-align: right; }
.waiting:not(:focus) { border: 1px dashed var(--border); background: var(--muted); }
small { color: var(--muted-foreground); }
