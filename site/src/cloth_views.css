/* The top edge is the rod that the pieces hang from. */
.pieces { display: grid; grid-auto-flow: column; grid-auto-columns: 1fr; padding-inline: 0.4rem; border-top: 5px solid #a47649 }
.pieces figure { margin: 0 }
.pieces :global(.swatch) { height: var(--piece-height, 4.5rem); border-radius: 0 }
.pieces figcaption { margin-top: 0.2rem; font-size: 0.75rem; text-align: center; color: var(--muted-foreground) }

.gauges { display: grid; gap: 0.35rem; margin: 0; font-size: 0.875rem }
.gauges > div { display: grid; grid-template-columns: 3rem 1fr 6.2rem; align-items: center; gap: 0.4rem }
.gauges dt { color: var(--muted-foreground); font-weight: normal }
.gauges dd { margin: 0 }
.reading { color: var(--muted-foreground); font-variant-numeric: tabular-nums; text-align: end; white-space: nowrap }
.reading > b.warning { color: var(--foreground) }

.track { position: relative; height: 0.6rem; border-radius: 2px; background: var(--muted) }
.track > span { position: absolute; inset-block: 0; left: 0; border-radius: 2px }
.level { background: var(--dye); transition: width 0.6s }
.forecast { background: repeating-linear-gradient(135deg, var(--dye) 0 2px, transparent 2px 5px) }
.track > .window { inset-block: -3px; min-width: 3px; border: 1.5px solid var(--foreground) }
