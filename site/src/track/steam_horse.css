.paint, .brass, .iron, .firebox, .eye {
  stroke: var(--ink);
  stroke-width: 1.5;
  stroke-linejoin: round;
}
.paint { fill: var(--livery) }
.brass { fill: var(--brass) }
.iron { fill: #3d3a38 }
.eye { fill: #fff6d8 }
.shine { stroke: #fff6; stroke-width: 3; stroke-linecap: round }
.grate { stroke: var(--ink); stroke-width: 1.5 }
.tail, .rod { fill: none; stroke: #6b645e; stroke-width: 4; stroke-linecap: round; stroke-linejoin: round }
.tail { stroke-width: 3 }
.far { filter: brightness(0.7) }
.smoke circle { fill: #f6efe0; opacity: 0 }

.plate { fill: var(--ink); stroke: var(--livery); stroke-width: 1.5 }
text { fill: var(--cream); font-size: 13px; font-weight: 700; text-anchor: middle }
.place-plate { fill: color-mix(in srgb, var(--livery), white 45%) }
.place { fill: var(--ink); font-size: 18px }
.gauge { fill: #fff3 }
.heat { fill: var(--fire) }

@media (prefers-reduced-motion: no-preference) {
  .smoke circle { animation: puff 2.4s linear infinite }
  .smoke circle + circle { animation-delay: -1.2s }
  .boiling .smoke circle { animation-duration: 0.8s }
  .boiling { animation: shudder 0.12s linear infinite alternate }
  .galloping .leg { animation: swing 0.16s ease-in-out infinite alternate }
  .galloping .hind { animation-direction: alternate-reverse }
  .galloping .far { animation-delay: -0.06s }
}

@keyframes puff {
  from { opacity: 0.7; transform: none }
  to { opacity: 0; transform: translate(2px, 66px) scale(2.2) }
}
@keyframes shudder { to { transform: translateY(-1.5px) } }
@keyframes swing {
  from { transform: rotate(-45deg) }
  to { transform: rotate(35deg) }
}
