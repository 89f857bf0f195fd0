.cypher { font-family: var(--font-heading); font-style: italic; }
