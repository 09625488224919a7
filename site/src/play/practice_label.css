.practice { display: flex; align-items: center; justify-content: center; gap: 0.75rem; height: var(--practice-height) }
p { margin: 0; padding: 0.1em 0.8em; border-radius: 1em; color: var(--ink); background: var(--judgment); font-weight: 700; outline: none }

@media (forced-colors: active) {
  p { border: 1px solid }
}
