.rim { fill: #4a2a1a; stroke: var(--brass); stroke-width: 2 }
.lamps { fill: none; stroke: #ffe9a8; stroke-width: 5; stroke-linecap: round; stroke-dasharray: 0 1 }
.dirt { fill: #e6cd9b; stroke: var(--ink); stroke-width: 2 }
.verge { fill: #4c7a4a; stroke: var(--cream); stroke-width: 3 }
.infield { fill: var(--turf) }
.enclosure { fill: none; stroke: #b99662; stroke-width: 69 }
.divider { stroke: #b99662; stroke-width: 2 }
.number { fill: #7a5a30; font-size: 19px; font-weight: 700; text-anchor: middle }
.start-line { stroke: #fff; stroke-width: 6 }
.finish-line { stroke: #fff; stroke-width: 12 }
.finish-checks { stroke: var(--ink); stroke-width: 12; stroke-dasharray: 8 }
.sign { fill: var(--brass); stroke: var(--ink) }
.sign-words { fill: var(--ink); font-size: 13px; font-weight: 700; letter-spacing: 2px; text-anchor: middle }

/* Words and gauges stand on the infield, in the theme's colors. */
@media (forced-colors: active) {
  .infield { fill: Canvas }
}
