.case { fill: var(--brass); stroke: var(--ink); stroke-width: 2 }
.slot { fill: var(--cream); stroke: #1b151288; transition: fill 0.15s }
.slot.red { fill: var(--red) }
.slot.landed { fill: #8fdc9a }
.slot.red.landed { fill: #ff9b3d }
.needle { fill: var(--ink); stroke: var(--brass); stroke-linejoin: round }
.hub { fill: var(--ink); stroke: var(--brass); stroke-width: 3 }
text { fill: var(--cream); text-anchor: middle }
.percent { font-size: 26px; font-weight: 700 }
.caption { fill: var(--brass); font-size: 12px }
