.not-added, .toolbar, .paper, .held { max-width: 52rem; margin-inline: auto; }
.held { max-width: 40rem; margin-top: 1rem; }
.not-added { margin-block: 0 1rem; overflow-wrap: anywhere; }

.toolbar {
  display: flex;
  flex-wrap: wrap;
  justify-content: space-between;
  gap: .5rem 1rem;
  margin-bottom: 1rem;
}

.toolbar label { display: flex; flex: 0 1 28rem; align-items: center; gap: .6rem; }
.toolbar input { flex: 1; min-width: 0; }

.paper {
  display: flex;
  flex-direction: column;
  gap: 1.25rem;
  padding: clamp(1rem, 5vw, 3.25rem);
  background: #fff;
  color: var(--foreground);
  box-shadow: 0 1px 3px #0002, 0 18px 40px -18px #3a2a0a60;
  overflow-wrap: anywhere;
}

.paper :global(:is(h2, h3, p, ul, ol, dl)) { margin: 0; }

.facts { display: flex; flex-wrap: wrap; gap: .6rem 2.25rem; }

dt {
  color: var(--muted-foreground);
  font-size: .6875rem;
  letter-spacing: .08em;
  text-transform: uppercase;
}

dd { margin: 0; font-family: var(--font-heading); font-size: 1.0625rem; }

@media print, (width >= 48rem) {
  .paper :global(:is(th, td)) { height: auto; padding-block: .4rem; }
}

@media print {
  .not-added, .toolbar { display: none; }

  .paper {
    max-width: none;
    gap: .9rem;
    padding: 0;
    box-shadow: none;
    font-size: .8125rem;
    print-color-adjust: exact;
  }
}
