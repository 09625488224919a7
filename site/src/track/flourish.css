.puff { fill: #fff; opacity: 0.6 }
.burst { fill: #ffd95e; stroke: var(--ink); stroke-width: 2.5; stroke-linejoin: round }
text { fill: #b3260f; font-size: 28px; font-weight: 700; text-anchor: middle }
