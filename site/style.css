@import "stet/look";

@palette { color: #22357f; gray: warm }

:root {
  --font-heading: "Iowan Old Style", "Palatino Linotype", Palatino, "Book Antiqua", Georgia, "Liberation Serif", serif;
  --radius: 7px;
  --desk: #f6f2e9;
  --cobalt: #1a2766;
  --gilt: #d9b659;
  --flame: #b8440f;
  --swatch-edge: #0003;
  --lift: 0 1px 2px #0000000d, 0 8px 24px -12px #3a2a0a30;
}

@media screen and (prefers-color-scheme: dark) {
  :root { --desk: #121110; --flame: #ff9a5c; --swatch-edge: #fff5; }
}

html, body { background: var(--desk); }
h1, h2, h3 { font-family: var(--font-heading); letter-spacing: 0; }

.order-form { display: grid; grid-template-columns: minmax(0, 1fr) 33rem; align-items: start; gap: 1.5rem; padding: 1.5rem; }

@media (prefers-reduced-motion: reduce) {
  * { transition: none !important; }
}
