.highlights { display: flex; flex-wrap: wrap; gap: 0.5rem; margin-bottom: 0.6rem }
.highlights:empty { display: none }
button { flex: 1 1 15rem; display: grid; justify-content: start; gap: 0; padding: 0.35rem 0.75rem; border: 1px solid var(--line); border-radius: 9px; text-align: start; white-space: normal }
button:hover { background: #ffffff0d }
button[aria-pressed=true] { border-color: var(--brass); background: #e3b4521f }
b { color: var(--brass); font: 700 1.05rem var(--font-heading) }

@media (forced-colors: active) {
  b { color: inherit }
}
