.shop {
  display: grid;
  grid-template-columns: 100%;
  gap: 1rem;
  max-width: 60rem;
  margin-inline: auto;
  outline: none;
}

.shop :global(.part > header) { flex-wrap: wrap; gap: .5rem 1rem; }
.shop :global(hgroup) { flex: 1 1 16rem; }
.badge { margin-left: .35rem; font-family: var(--font-sans); vertical-align: middle; }
.held-up { margin: 0; font-weight: 600; }
