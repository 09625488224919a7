svg { display: block; width: 100%; font-family: var(--font-heading); user-select: none }
.shadow { fill: #0003 }
.tether { fill: var(--livery); stroke: var(--livery); stroke-width: 3 }
.tether circle { stroke: var(--ink); stroke-width: 1.5 }
.string { stroke: var(--livery); stroke-width: 2 }
