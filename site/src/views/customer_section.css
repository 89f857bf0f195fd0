.fields { display: grid; grid-template-columns: 3fr 2fr auto; gap: .75rem; }
.fields :global(input), textarea { width: 100%; min-width: 0; }
.wishes { --gap: .5rem 1.75rem; }

@media (width < 36rem) {
  .fields { grid-template-columns: 1fr 1fr; }
  .fields > :first-child { grid-column: 1 / -1; }
}
