.order-form { display: grid; gap: 1rem 1.25rem; }
.parts { display: grid; gap: 1rem; min-width: 0; }

@media (width < 68rem) {
  .outcome { order: -1; }
}

/* The plan stays in sight while the form scrolls past it. */
@media screen and (width >= 68rem) {
  .order-form { grid-template-columns: minmax(0, 1fr) clamp(29rem, 40%, 38rem); align-items: start; }
  .outcome { position: sticky; top: 1rem; max-height: calc(100dvh - 2rem); overflow-y: auto; }
}
