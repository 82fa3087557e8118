.tub { display: block; width: 100%; max-width: 10rem; margin-inline: auto }
.shadow { fill: rgb(0 0 0 / 12%) }
.wood { fill: #a47649 }
.rim { fill: #c99d6b }
.staves { stroke: #835a33; stroke-width: 1.2 }
.hoop { fill: none; stroke: #54483f; stroke-width: 3 }
.liquid { stroke: #6f4c2b; stroke-width: 1.5; transition: fill 0.8s }
.gleam { fill: none; stroke: rgb(255 255 255 / 35%); stroke-width: 2; stroke-linecap: round }
.steam { fill: none; stroke: #b5ada4; stroke-width: 3; stroke-linecap: round; opacity: 0.6 }

.bars { display: grid; gap: 0.2rem; margin: 0; font-size: 0.875rem }
.bars > div { display: grid; grid-template-columns: 2.8rem 1fr 2rem; align-items: center; gap: 0.4rem }
.bars dt { color: var(--muted-foreground); font-weight: normal }
.bars dd { margin: 0; text-align: end; font-weight: 600 }
.track { height: 0.5rem; border-radius: 1rem; background: var(--muted); overflow: hidden }
.track > span { display: block; height: 100%; background: var(--dye); transition: width 0.5s }
