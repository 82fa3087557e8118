.order { display: grid; grid-template-columns: 4.5rem minmax(0, 1fr); gap: 0.9rem }
.terms { display: flex; flex-direction: column; gap: 0.15rem }
.foot { margin-top: auto; padding-top: 0.35rem; align-items: center }
.foot > button { flex: none }
.running { --gap: 0.25rem; grid-column: 1 / -1; align-self: end; justify-content: end; margin-top: -0.5rem }
