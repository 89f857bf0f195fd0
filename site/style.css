@import "stet/look";

@palette { color: #22357f; gray: warm }

:root {
  --font-heading: "Iowan Old Style", "Palatino Linotype", Palatino, "Book Antiqua", Georgia,
    "Liberation Serif", serif;
  --radius: 7px;
  --margin: max(1.5rem, 50vw - 46rem);
  --desk: #f6f2e9;
  --cobalt: #1a2766;
  --gilt: #d9b659;
  --flame: #b8440f;
  --swatch-edge: #0003;
  --lift: 0 1px 2px #0000000d, 0 8px 24px -12px #3a2a0a30;
}

@media screen and (prefers-color-scheme: dark) {
  :root { --desk: #121110; --flame: #ff9a5c; --swatch-edge: #fff5; }
}

html, body { background: var(--desk); }
html { scroll-padding-top: 5rem; }
h1, h2, h3 { font-family: var(--font-heading); letter-spacing: 0; }

main { padding: 1rem var(--margin) 3rem; }
main > .alert { margin-bottom: 1rem; }

/* A part of the order form. */
.part {
  display: grid;
  grid-template-columns: 100%;
  gap: .75rem;
  padding: 1rem 1.25rem 1.15rem;
  border: 1px solid var(--border);
  border-radius: 14px;
  background: var(--card);
}

.part > header { display: flex; align-items: start; justify-content: space-between; gap: 1rem; }
.part h2 { margin: 0; font-size: 1.25rem; }
.part hgroup p { margin: .1rem 0 0; color: var(--muted-foreground); font-size: .8125rem; }

/* A table takes the colour of the card or the paper that it's on. */
:is(.part, .paper) :is(table, thead, tr, th, td) {
  --row-background: transparent;
  background: none;
}

@media (width < 36rem) {
  :root { --margin: .75rem; }
  .part { padding-inline: .85rem; }
}

@page { margin: 14mm; }

@media print {
  html, body { background: none; }
  main { padding: 0; }
  main > .alert { display: none; }
}

@media (prefers-reduced-motion: reduce) {
  * { transition: none !important; }
}
