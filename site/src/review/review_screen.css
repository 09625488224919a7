.conferring { display: grid; justify-items: center; gap: 1rem; padding: 25vh 0 }
.conferring progress { width: min(20rem, 80%) }

.review { display: grid; grid-template-columns: minmax(0, 1fr) 23rem; gap: 0.75rem; margin-top: 1rem }
.review > header, .whole { grid-column: 1 / -1 }
header { display: flex; flex-wrap: wrap; align-items: center; justify-content: space-between; gap: 0.5rem 1rem }
h2 { margin: 0; color: var(--brass); font-size: clamp(1.6rem, 4vw, 2.3rem); line-height: 1.15; outline: none }
h3 { margin: 0 0 0.5rem; font-size: 1.15rem }
.method { max-width: 46rem; margin: 0 auto; color: var(--faint); text-align: center }
section :global(td:last-child), section :global(th:last-child) { padding-right: 1rem }
.summary { margin: 0; font-size: 1.1rem }
.panel { --row-background: var(--panel); min-width: 0; padding: 0.75rem 1rem; border: 1px solid var(--line); border-radius: 12px; background: var(--panel) }

@media (max-width: 1000px) {
  .review { grid-template-columns: minmax(0, 1fr) }
  .panel { padding: 0.6rem }
}

/* On a tablet, the table's columns give up their set widths. */
@media (768px < width < 1240px) {
  .panel :global(table) { width: 100%; min-width: 0; table-layout: auto }
  .panel :global(:is(td, th)) { width: auto; min-width: 0; padding-inline: 0.4rem }
}

/* On a phone, data_table makes each row a card. Shorter labels leave room for two figures to a line. */
@media (max-width: 768px) {
  .panel :global(td:not(:first-child, .card-top)) { padding-inline: 4.4rem 0 }
  .panel :global(td:not(:first-child, .card-top)::before) { width: 4.4rem; margin-inline-start: -4.4rem }
  .panel :global(td.paired) { flex: 1 1 40%; white-space: nowrap }
}

@media (forced-colors: active) {
  .conferring progress { appearance: none; box-sizing: content-box; border: 1px solid CanvasText }
  progress::-webkit-progress-value { background: CanvasText }
  progress::-moz-progress-bar { background: CanvasText }
}
