.problems { display: grid; grid-template-columns: 100%; gap: .6rem; outline: none; }
.problems:empty { display: none; }

.problem {
  display: grid;
  grid-template-columns: 100%;
  gap: .55rem;
  padding: .85rem 1rem;
  border-left: 3px solid var(--destructive);
  border-radius: 4px 10px 10px 4px;
  background: var(--destructive-soft);
}

h3 {
  display: flex;
  gap: .45rem;
  margin: 0;
  color: var(--destructive);
  font-size: 1.0625rem;
  line-height: 1.25;
}

h3 :global(svg) { flex: none; margin-top: .1rem; }
p { margin: 0; }

.remedies { display: flex; flex-wrap: wrap; gap: .4rem; }
.remedies:empty { display: none; }

.remedies button {
  height: auto;
  padding-block: .35rem;
  border: 1px solid var(--input);
  background: var(--card);
  text-align: start;
  white-space: normal;
}

.remedies button:hover { background: var(--accent); }

.to-do {
  display: flex;
  align-items: center;
  gap: .5rem;
  padding: .5rem .75rem;
  border-radius: 8px;
  background: var(--warning-soft);
  color: var(--warning);
}

.more { color: var(--muted-foreground); }
