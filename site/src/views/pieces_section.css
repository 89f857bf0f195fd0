.name { width: 100%; min-width: 8rem; }
.quantity { width: 4.75rem; font-variant-numeric: tabular-nums; text-align: right; }

.ticks { display: flex; flex-wrap: wrap; gap: .35rem; padding-block: .25rem; }

/* The checkbox covers its picture and name, unseen, so it still takes the clicks and the keys. */
.tick {
  position: relative;
  display: flex;
  align-items: center;
  gap: .3rem;
  padding: .15rem .55rem .15rem .15rem;
  border-radius: 1rem;
  box-shadow: 0 0 0 1.5px var(--primary-text);
  color: var(--foreground);
  font-size: .75rem;
  font-weight: 400;
  line-height: 1.2;
  overflow-wrap: anywhere;
}

.picture { flex: none; width: 1.6rem; height: 1.6rem; }

.tick input {
  position: absolute;
  z-index: 1;
  inset: 0;
  width: 100%;
  height: 100%;
  margin: 0;
  opacity: 0;
  cursor: pointer;
}

.tick:has(:focus-visible) { outline: 2px solid var(--ring); outline-offset: 3px; }

.tick:not(:has(:checked)) {
  box-shadow: 0 0 0 1px var(--border);
  color: var(--muted-foreground);
  text-decoration: line-through;
}

.tick:not(:has(:checked)) :global(svg) { opacity: .25; }

.new-piece {
  display: grid;
  grid-template-columns: minmax(0, 16rem) auto auto;
  justify-content: start;
  gap: .5rem;
  max-width: none;
}

@media (width < 30rem) {
  .new-piece { grid-template-columns: auto 1fr; }
  .shape { grid-column: 1 / -1; }
}

.shape { display: block; min-width: 0; margin: 0; padding: 0; border: 0; }
.shape :global(input) { width: 100%; }
