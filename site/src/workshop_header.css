.supplies { display: flex; flex-wrap: wrap; gap: 0.5rem 1.1rem; margin: 0 }
.supplies > div { padding-inline-start: 0.55rem; border-inline-start: 4px solid var(--dye, var(--border)) }
.supplies dt { font-size: 0.75rem; font-weight: normal; color: var(--muted-foreground) }
.supplies dd { margin: 0; font-size: 1.2rem; font-weight: 600; line-height: 1.2; text-align: start }

.screens { display: flex; gap: 1.5rem; overflow-x: auto; box-shadow: inset 0 -1px var(--border) }
.screens a { padding-block: 0.5rem; color: var(--muted-foreground); font-weight: 500; text-decoration: none; white-space: nowrap }
.screens a:hover { color: var(--foreground) }
.screens a[aria-current] { color: var(--foreground); box-shadow: inset 0 -2px var(--primary) }
