.crown { margin-inline-start: 0.4rem; vertical-align: -0.15em; color: #c8920f }
.ledger { max-width: 40rem }
.ledger :global(tr:has(.total)) { --row-background: var(--muted) }
.total { font-weight: 600 }

/* This column is pinned, so one long name would otherwise cover every Remove button on a phone. */
.name { width: max-content; max-width: 35vw; white-space: normal; overflow-wrap: anywhere }

/* The last column is pinned too, so that Remove is in reach without scrolling sideways. */
.with-remove :global(tr > :last-child) {
  position: sticky;
  inset-inline-end: 0;
  background: var(--row-background, var(--background));
  box-shadow: inset 1px 0 var(--border);
}
