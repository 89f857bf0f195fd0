.text-table { min-width: 0; }
.strong { font-weight: 700; }
small { color: var(--muted-foreground); font-size: .75rem; }

/* Paper can't be scrolled sideways, so there a note may go under its figure, which stays whole. */
@media print {
  .text-table :global(td:not(.wrap)) { white-space: normal; overflow-wrap: normal; }
}
