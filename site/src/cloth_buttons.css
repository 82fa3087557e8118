.choice { display: grid; grid-template-columns: 3rem 1fr auto; align-items: center; gap: 0.75rem; width: 100%; text-align: start }
.choice :global(.swatch) { min-height: 3rem }
