.rates { display: grid; grid-template-columns: repeat(auto-fit, minmax(8rem, 1fr)); gap: .75rem; }
.rates :global(input) { width: 100%; min-width: 0; font-variant-numeric: tabular-nums; }
p { margin: 0; }
