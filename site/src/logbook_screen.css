.logbook > li { flex-wrap: nowrap }
.deed { flex: 1; min-width: 0; overflow-wrap: anywhere }
.deed p { margin: 0 }
.logbook :global(.tub) { flex: none; width: 3.2rem; margin: 0 }
.logbook :global(.swatch) { flex: none; width: 2.4rem; min-height: 2.2rem; margin-inline: 0.4rem }
