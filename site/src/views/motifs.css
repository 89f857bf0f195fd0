.cypher { font-family: var(--font-heading); font-style: italic; }

/* Fine gilding would vanish from a small sample, so there its strokes keep their full width. */
:global(.sample) :is(.fine, .fine path) { vector-effect: non-scaling-stroke; }
