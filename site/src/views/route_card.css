.runs { max-width: 52rem; margin: 0 auto 1rem; }

@media print {
  .runs { display: none; }
}

header {
  display: flex;
  flex-wrap: wrap;
  align-items: baseline;
  justify-content: space-between;
  gap: 0 1rem;
  padding-bottom: .5rem;
  border-bottom: 3px solid var(--cobalt);
}

h2 { color: var(--cobalt); font-size: 1.75rem; }
h3 { font-size: 1.125rem; }

.notes {
  padding: .55rem .8rem;
  border-left: 3px solid var(--gilt);
  background: #fbf6e6;
  white-space: pre-wrap;
}

.route { padding: 0; border-top: 1px solid var(--input); list-style: none; }

.step {
  display: grid;
  grid-template-columns: 4.25rem minmax(0, 1fr) 8.5rem;
  align-items: start;
  gap: .45rem 1rem;
  margin: 0;
  padding-block: .7rem;
  border-bottom: 1px solid var(--input);
  break-inside: avoid;
}

.so-far { grid-row: span 2; width: 100%; }
.work { display: grid; gap: .25rem; }
.coats { padding-left: 1.25rem; list-style: decimal; }
.coats li { margin: 0; }
.window { color: #a63c0b; }
.out { font-style: italic; }

.sign-off { font-variant-numeric: tabular-nums; }
.passage { font-weight: 600; }
.allowance, .blank { color: var(--muted-foreground); font-size: .75rem; }

.blank {
  height: 2.1rem;
  padding: .05rem .25rem;
  border: 1px solid var(--input);
  border-radius: 3px;
  font-size: .625rem;
}

.good-out { grid-column: 2 / -1; margin: 0; }
.good-out figcaption { margin: 0 0 .15rem; color: inherit; font-size: .75rem; font-weight: 600; }

.boxes {
  display: grid;
  grid-template-columns: repeat(auto-fill, minmax(6.5rem, 1fr));
  gap: .35rem;
  padding: 0;
  list-style: none;
}

/* The room to write is under the name, however many lines that takes. */
.boxes .blank { height: auto; margin: 0; padding-bottom: 1.3rem; }

.tally { break-inside: avoid; }

@media screen and (width < 36rem) {
  .step { grid-template-columns: 3rem minmax(0, 1fr); gap: .5rem .75rem; }
  .sign-off { grid-column: 2; }
  .sign-off .blank { display: none; }
}
