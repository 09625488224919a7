/* A mark that a chart adds to the plot gets its series' color from these too. */
:is(.legend, .chart) :global(.judgment) { --series: var(--judgment) }
:is(.legend, .chart) :global(.luck) { --series: var(--luck) }

.legend { display: flex; flex-wrap: wrap; align-items: baseline; gap: 0.1rem 1rem }
h3 { margin: 0 auto 0 0; font-size: 1.15rem }
.legend i { display: inline-block; width: 1.1rem; height: 4px; margin: 0 0.35rem 0.2em 0; border-radius: 2px; background: var(--series) }

.chart { display: block; width: 100% }
.rule { stroke: #ffffff14 }
.rule.zero { stroke: #fff7 }
text { fill: var(--faint); font-size: 12px; text-anchor: middle }
.amount { text-anchor: end }
.line { fill: none; stroke: var(--series); stroke-width: 2.5; stroke-linejoin: round }
.area { fill: var(--series); opacity: 0.12 }

/* A theme's colors may be much alike, so luck is dashed too. */
@media (forced-colors: active) {
  :is(.legend, .chart) :global(.judgment) { --series: CanvasText }
  :is(.legend, .chart) :global(.luck) { --series: LinkText }
  .legend i { width: 1.6rem; height: 0; border-top: 3px solid var(--series); border-radius: 0; background: none }
  .legend .luck i { border-top-style: dashed }
  .line { stroke-width: 3 }
  .line.luck { stroke-dasharray: 6 3 }
  .rule { stroke: CanvasText; stroke-dasharray: 1 5 }
  .rule.zero { stroke: CanvasText; stroke-width: 1.5; stroke-dasharray: none }
  text { fill: CanvasText }
}
