header { padding-bottom: 1rem; border-bottom: 3px double var(--gilt); text-align: center; }

.works {
  color: var(--cobalt);
  font-family: var(--font-heading);
  font-size: 1.75rem;
  line-height: 1.25;
}

h2 {
  padding-top: .3rem;
  color: var(--muted-foreground);
  font-size: 1.0625rem;
  font-style: italic;
  font-weight: 400;
}

h3 { color: var(--cobalt); font-size: 1.125rem; }
section { display: grid; grid-template-columns: 100%; gap: .3rem; }

.pattern {
  display: flex;
  flex-wrap: wrap;
  align-items: center;
  justify-content: center;
  gap: 1rem 2rem;
  break-inside: avoid;
}

.pattern > div { display: grid; flex: 1 1 18rem; gap: .5rem; }
.portrait { width: 15rem; }
ul { padding: 0; list-style: none; }
li { display: flex; align-items: center; gap: .6rem; margin: 0; padding-block: .1rem; }
li small { color: var(--muted-foreground); }
.swatch { width: 1.6rem; }

footer { break-inside: avoid; }

.signing {
  display: grid;
  grid-template-columns: 2fr 1fr;
  gap: 2rem;
  margin-top: 2.5rem;
  color: var(--muted-foreground);
  font-size: .75rem;
}

.signing span { padding-top: .2rem; border-top: 1px solid var(--input); }
