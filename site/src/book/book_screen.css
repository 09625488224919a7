.segmented { flex-wrap: wrap; max-width: 100% }
p { margin: 0 }
.aside { color: var(--faint) }
.panel.blank { padding: 3rem 1rem; color: var(--faint); font-size: 1.1rem; text-align: center }

@media (max-width: 370px) {
  .segmented button { padding-inline: 0.35rem }
}
