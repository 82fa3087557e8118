.dye-fields { display: grid; gap: 0.4rem }
.units { display: grid; grid-template-columns: 3.9rem 1fr 5.5rem; align-items: center; gap: 0.2rem 0.6rem }
.units input { min-width: 0; width: 100% }
.units > span { padding-inline-start: 0.5rem; border-inline-start: 4px solid var(--dye) }
.units :global(.field-error) { grid-column: 1 / -1 }
