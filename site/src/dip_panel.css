.vat-tabs :global([role=tab]) { display: grid; justify-items: center; gap: 0.1rem; height: auto; padding-block: 0.3rem 0.5rem }
.vat-tabs :global(.tub) { width: 3.4rem }

.bath { display: grid; grid-template-columns: minmax(5rem, 1fr) minmax(0, 2.4fr); align-items: center; gap: 1.25rem }
.vat { --gap: 0.6rem }
.vat > :global(button) { align-self: start; justify-self: start }

form { max-width: none; padding-top: 1rem; border-top: 1px solid var(--border) }
.minutes { display: grid; grid-template-columns: auto minmax(0, 1fr) auto; align-items: center; gap: 0.6rem }
#minutes { width: 100% }
.heading { flex-wrap: wrap }
.share { font-size: 0.875rem; font-variant-numeric: tabular-nums; color: var(--muted-foreground) }

.forecast { display: flex; align-items: center; justify-content: space-between; gap: 0.75rem }
.forecast p { margin: 0 0 0.3rem }
.pair { flex: none; white-space: nowrap }
.pair :global(.swatch) { display: inline-block; width: 2.5rem; border-radius: 0 }

.changed { display: grid; justify-items: start; gap: 0.5rem }
