.vat-tabs :global([role=tab]) { display: grid; justify-items: center; gap: 0.1rem; height: auto; padding-block: 0.3rem 0.5rem }
.vat-tabs :global(.tub) { width: 3.4rem }

.bath { display: grid; grid-template-columns: minmax(5rem, 1fr) minmax(0, 2.4fr); align-items: center; gap: 1.25rem }
.vat { --gap: 0.6rem }
.vat > :global(button) { align-self: start; justify-self: start }

form { max-width: none; padding-top: 1rem; border-top: 1px solid var(--border) }
.minutes { display: grid; grid-template-columns: auto minmax(0, 1fr) auto; align-items: center; gap: 0.6rem }
#minutes { width: 100% }
.heading { flex-wrap: wrap }
.share { font-size: 0.875rem; font-variant-numeric: tabular-nums; color: var(--muted-foreground) }

.forecast { display: flex; align-items: center; justify-content: space-between; gap: 0.75rem }
.forecast p { margin: 0 0 0.3rem }
.pair { flex: none; white-space: nowrap }
.pair :global(.swatch) { display: inline-block; width: 2.5rem; border-radius: 0 }

/* Dip is as tall as the row, so it's only wholly in sight if all that's beside it is too. */
.dip-row { display: grid; grid-template-columns: minmax(0, 15rem) clamp(7.5rem, 40%, 12rem); gap: 0.6rem }
.dip-row > button { align-self: stretch; width: 100%; height: auto; padding-inline: 0.5rem; white-space: normal; line-height: 1.2 }
.beside-dip > p { display: block; width: fit-content; max-width: 100%; height: 1.5rem; margin: 0 0 0.25rem; padding-block: 0; font-size: 0.8125rem; line-height: 1.5rem; overflow: hidden; text-overflow: ellipsis; white-space: nowrap }
.beside-dip dl { display: grid; grid-template-columns: repeat(3, minmax(0, 4.5rem)); gap: 0.25rem; margin: 0 }
.beside-dip dl > div { padding-inline-start: 0.35rem; border-inline-start: 4px solid var(--dye) }
.beside-dip dt { font-size: 0.75rem; font-weight: normal; color: var(--muted-foreground) }
.beside-dip dd { margin: 0; font-size: 1.2rem; font-weight: 600; line-height: 1.2; text-align: start }

/* "Go to the vat" puts Dip low in the window, with as much of the vat as fits above it. */
#dip { scroll-margin-top: calc(100dvh - 14rem) }

/* What's scrolled to has to clear the notice of a turn, which a long name makes taller, and the bottom bar. */
.beside-dip, #refusal, form :global(.form-error) { scroll-margin-block: 13.5rem 5.5rem }
#refusal { font-size: 0.875rem }

.changed { display: grid; justify-items: start; gap: 0.5rem }
