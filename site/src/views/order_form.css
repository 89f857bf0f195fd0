.order-form { display: grid; gap: 1rem 1.25rem; }
.parts { display: grid; gap: 1rem; min-width: 0; }

.warning-bar { display: none; }
.fixed { margin: 0 0 1rem; }

/* What's fixed still has to be read. */
.sent :global(:is(input:not([type=checkbox], [type=radio]), select):disabled),
.sent :global(:is(.input, .multi-select):has(:disabled)) {
  border-color: transparent;
  background: var(--muted);
  color: var(--foreground);
  opacity: 1;
}

.sent :global(input:disabled) { cursor: not-allowed; }

/* The plan is above the form, and may be out of sight when a change breaks it. */
@media screen and (width < 68rem) {
  .outcome { order: -1; overflow-anchor: none; }

  .warning-bar {
    position: sticky;
    z-index: 4;
    bottom: .75rem;
    display: block;
    height: auto;
    padding-block: .6rem;
    box-shadow: 0 4px 16px #0005;
    white-space: normal;
  }
}

/* The plan stays in sight while the form scrolls past it. */
@media screen and (width >= 68rem) {
  .order-form {
    grid-template-columns: minmax(0, 1fr) clamp(29rem, 40%, 38rem);
    align-items: start;
  }

  .outcome { position: sticky; top: 4.6rem; max-height: calc(100dvh - 5.4rem); overflow-y: auto; }
}
