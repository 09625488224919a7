.stride { --chalk: color-mix(in srgb, var(--livery), black 30%) }
.kick { --chalk: var(--red) }
.blown { --chalk: #1d6f80 }
.route { fill: none; stroke: var(--chalk); stroke-width: 6; stroke-linecap: round; stroke-dasharray: 0 13 }
.mark { fill: color-mix(in srgb, var(--chalk) 45%, white); stroke: var(--chalk); stroke-width: 3 }
.blast { fill: none; stroke: #dff6fa; stroke-width: 69; opacity: 0.6 }
