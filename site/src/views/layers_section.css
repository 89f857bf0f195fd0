.part { container-type: inline-size; }
.layers { margin: 0; padding: 0; list-style: none; outline: none; }

.layer, .headings {
  display: grid;
  grid-template-columns: minmax(0, 1fr) 9.6rem minmax(0, 1.05fr);
  align-items: center;
  gap: .4rem .75rem;
}

.layer { margin: 0; padding-block: .45rem; border-top: 1px solid var(--border); }
.layers:empty { display: none; }

.none-yet {
  margin: 0;
  padding: 1rem;
  border: 1px dashed var(--input);
  border-radius: 10px;
  color: var(--muted-foreground);
  text-align: center;
}

.layer:last-child { padding-bottom: 0; }
.headings { margin-bottom: -.5rem; color: var(--muted-foreground); font-size: .75rem; }

.summary {
  display: flex;
  align-items: center;
  gap: .65rem;
  width: 100%;
  padding: 0 .35rem 0 0;
  border-radius: 1.4rem 7px 7px 1.4rem;
  text-align: start;
}

.summary:hover { background: var(--muted); }
.summary span { display: grid; flex: 1; line-height: 1.3; overflow-wrap: anywhere; }
.summary small { color: var(--muted-foreground); }
.thumbnail { width: 2.6rem; height: 2.6rem; }
.chevron { color: var(--muted-foreground); transition: rotate .2s; }
.open .chevron { rotate: 180deg; }

.heats { display: flex; align-items: center; gap: .25rem; color: var(--muted-foreground); }

.heats :global(input) {
  width: 3.6rem;
  padding-inline: .25rem;
  font-variant-numeric: tabular-nums;
  text-align: center;
}

.covers { display: block; min-width: 0; margin: 0; padding: 0; border: 0; }
.covers :global(.multi-select input) { width: 2rem; min-width: 2rem; flex: 1; }
.covers:disabled :global(.chip-remove) { visibility: hidden; }
.details { grid-column: 1 / -1; }

.family {
  padding: .45rem .5rem .15rem;
  color: var(--primary-text);
  font-family: var(--font-heading);
  font-weight: 600;
}

.usual-range {
  margin-left: auto;
  padding-left: 1.5rem;
  color: var(--muted-foreground);
  font-variant-numeric: tabular-nums;
}

@container (width < 34rem) {
  .headings { display: none; }
  .layer { grid-template-columns: minmax(0, 1fr) auto; padding-block: .65rem; }

  .covers {
    display: grid;
    grid-column: 1 / -1;
    grid-template-columns: 2.6rem minmax(0, 1fr);
    align-items: center;
    gap: .65rem;
  }

  .covers::before { content: "Covers"; color: var(--muted-foreground); font-size: .75rem; }
}
