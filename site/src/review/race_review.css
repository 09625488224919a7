h3 { margin: 0 0 0.5rem; font-size: 1.15rem }
.method { max-width: 46rem; margin: 0 auto; color: var(--faint); text-align: center }
section :global(td:last-child), section :global(th:last-child) { padding-right: 1rem }
.summary { margin: 0; font-size: 1.1rem }

/* On a tablet, the table's columns give up their set widths. */
@media (768px < width < 1240px) {
  .panel :global(table) { width: 100%; min-width: 0; table-layout: auto }
  .panel :global(:is(td, th)) { width: auto; min-width: 0; padding-inline: 0.4rem }
}

/* On a phone, data_table makes each row a card. Shorter labels leave room for two figures to a line. */
@media (max-width: 768px) {
  .panel :global(td:not(:first-child, .card-top)) { padding-inline: 4.4rem 0 }
  .panel :global(td:not(:first-child, .card-top)::before) { width: 4.4rem; margin-inline-start: -4.4rem }
  .panel :global(td.paired) { flex: 1 1 40%; white-space: nowrap }
}
