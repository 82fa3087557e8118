.steps { display: grid; gap: 0.6rem; margin: 0; padding-inline-start: 1.25rem; list-style: decimal; white-space: normal }
.steps > li { margin: 0 }
.steps > li::marker { color: var(--primary-text); font-weight: 600 }

.turn-rules { display: grid; gap: 0.6rem; margin-top: 1.25rem }
.turn-rules > * { margin: 0 }
