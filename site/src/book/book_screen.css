.book { display: grid; grid-template-columns: minmax(0, 1fr) 23rem; gap: 0.75rem; margin-top: 1rem }
header, .whole { grid-column: 1 / -1 }
header, .tools { display: flex; flex-wrap: wrap; align-items: center; justify-content: space-between; gap: 0.5rem 1rem }
h2 { margin: 0 auto 0 0; color: var(--brass); font-size: clamp(1.6rem, 4vw, 2.3rem); line-height: 1.15; outline: none }
.segmented { flex-wrap: wrap; max-width: 100% }
p { margin: 0 }
.aside { color: var(--faint) }
.panel { --row-background: var(--panel); min-width: 0; padding: 0.75rem 1rem; border: 1px solid var(--line); border-radius: 12px; background: var(--panel) }
.panel.blank { padding: 3rem 1rem; color: var(--faint); font-size: 1.1rem; text-align: center }

@media (max-width: 1000px) {
  .book { grid-template-columns: minmax(0, 1fr) }
  .panel { padding: 0.6rem }
}

@media (max-width: 370px) {
  .segmented button { padding-inline: 0.35rem }
}
