.panel {
  display: grid;
  min-width: 0;
  gap: .85rem;
  margin-block: .2rem .3rem;
  padding: .9rem 1rem;
  border-radius: 10px;
  background: var(--desk);
}

.naming { display: flex; flex-wrap: wrap; gap: .75rem; }
.naming label { flex: 1 1 9rem; }
.naming input, .naming select { width: 100%; min-width: 0; }

fieldset { display: flex; flex-flow: row wrap; gap: .45rem; margin: 0; padding: 0; border: 0; }
legend { margin-bottom: .4rem; font-size: inherit; font-weight: 500; }
legend b { color: var(--muted-foreground); font-weight: 400; }

/* The radio button covers its picture, unseen, so it still takes the clicks and the arrow keys. */
.choice {
  position: relative;
  display: block;
  aspect-ratio: 1;
  border-radius: 50%;
  outline-offset: 2px;
}

.choice input {
  position: absolute;
  inset: 0;
  width: 100%;
  height: 100%;
  margin: 0;
  opacity: 0;
  cursor: pointer;
}

.choice:has(:checked) { outline: 2px solid var(--primary-text); }
.choice:has(:focus-visible) { outline: 3px double var(--primary-text); }
.motif { width: 2.75rem; }
.colour { width: 1.85rem; box-shadow: inset 0 0 0 1px var(--swatch-edge); }

.ending {
  display: flex;
  flex-wrap: wrap;
  align-items: end;
  justify-content: space-between;
  gap: .5rem;
}

.ending .stack { --gap: .4rem; }
