.text-table { min-width: 0; }
.strong { font-weight: 700; }
small { color: var(--muted-foreground); font-size: .75rem; }
