h2 { margin: 0 0 0.6rem; color: var(--brass); font-size: 1.6rem; outline: none }
footer { display: flex; justify-content: end }

.rivals { display: grid; gap: 0.5rem }
.rival {
  display: grid;
  grid-template-columns: 1fr auto;
  gap: 0.1rem 1rem;
  padding: 0.7rem 0.9rem;
  border: 1px solid var(--line);
  border-radius: 10px;
  text-align: start;
  white-space: normal;
}
.rival:hover { border-color: var(--brass); background: #ffffff0d }
.rival b { font: 700 1.25rem var(--font-heading) }
.stars { color: var(--brass) }
.manner { grid-column: 1 / -1; color: var(--faint) }

.rules { width: min(44rem, 94vw); max-width: none }
dl { display: grid; grid-template-columns: auto 1fr; gap: 0.55rem 1rem }
dt { color: var(--brass); font: inherit; font-weight: 700 }
dd { margin: 0 }
