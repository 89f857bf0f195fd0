.pairs { margin: 0; padding: .45rem 0 0; border-top: 1px solid var(--border); list-style: none; }
li { display: flex; align-items: center; justify-content: space-between; gap: .75rem; margin: 0; }
li + li { padding-top: .3rem; }
p { margin: 0; overflow-wrap: anywhere; }
small { display: block; color: var(--muted-foreground); }
button { flex: none; }
