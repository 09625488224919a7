.dots { color: var(--faint); font-size: 0.85rem; white-space: pre }
.hiccup { fill: var(--panel); stroke: var(--series); stroke-width: 2; pointer-events: none }
.mistake { fill: var(--series); pointer-events: none }
.turn { fill: transparent; cursor: pointer }
.turn:hover { fill: #ffffff12 }
.turn.selected { fill: #ffffff22 }

@media (forced-colors: active) {
  .hiccup { fill: Canvas }
  .turn:hover, .turn.selected { fill: Highlight; fill-opacity: 0.2 }
  .turn.selected { stroke: Highlight; stroke-width: 2 }
}
