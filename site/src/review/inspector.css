header { display: flex; flex-wrap: wrap; align-items: center; justify-content: space-between; gap: 0.4rem 1rem; margin-bottom: 0.4rem }
h3 { margin: 0; font-size: 1.3rem }
.stepper { display: flex; align-items: center; gap: 0.5rem; width: 21rem; max-width: 100% }
.stepper input { flex: 1; min-width: 0 }

.inspector { display: grid; grid-template: auto 1fr / minmax(0, 1.15fr) minmax(0, 1fr); gap: 0.5rem 1.5rem; align-items: start }
.inspector > :global(svg) { grid-row: 1 / 3 }
p { margin: 0 0 0.25rem }
.spin { color: var(--luck) }

.grade { padding: 0.1em 0.6em; border-radius: 1em; color: var(--ink); font-size: 0.85em; font-weight: 700 }
.best { background: #8fdc9a }
.sound { background: #cfe3b5 }
.doubtful { background: #f3d26e }
.mistake { background: #ff8d7d }

@media (max-width: 1000px) {
  .inspector { display: block }
  .findings { margin: 0.5rem 0 }
}

@media (forced-colors: active) {
  .grade { border: 1px solid }
}
