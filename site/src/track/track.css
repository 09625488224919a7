svg { display: block; width: 100%; font-family: var(--font-heading); user-select: none }
.shadow { fill: #0003 }
