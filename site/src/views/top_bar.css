.top-bar {
  display: flex;
  flex-wrap: wrap;
  align-items: center;
  gap: .25rem 1.5rem;
  padding: .6rem var(--margin);
  border-bottom: 3px double var(--gilt);
  background: var(--cobalt);
  color: #fff;
}

h1 { margin: 0; font-size: 1.3rem; font-weight: 400; }
.serial { margin-left: .4rem; color: var(--gilt); white-space: nowrap; }
.tools { display: flex; gap: .25rem; margin-left: auto; }

.tools button { color: #fff; }
.tools button:disabled { opacity: .35; }
.tools button:enabled:hover { background: #fff2; }
.new { box-shadow: inset 0 0 0 1px var(--gilt); }

nav :global([role=tablist]) { margin: 0; border: 0; box-shadow: none; }
nav :global([role=tab]) { color: #c9cfee; }
nav :global([role=tab][aria-selected=true]) { border-color: var(--gilt); color: #fff; }

/* Undo stays within reach, wherever there's room for it. */
@media (width >= 68rem) {
  .top-bar { position: sticky; z-index: 5; top: 0; }
}

@media (width < 64rem) {
  .top-bar { column-gap: .5rem; }
  nav { order: 1; width: 100%; }
}

@media (width < 42rem) {
  .long-title { display: none; }
}

@media print {
  .top-bar { display: none; }
}
