.page {
  /* Stet's own parts take their colors from these. */
  --background: var(--panel);
  --secondary: #2c3d37;
  --muted: #2c3d37;
  --border: var(--line);

  max-width: 1240px;
  margin: 0 auto;
  padding: 0.75rem 1.25rem 1rem;
  color: inherit;
  background: none;
}
header { display: flex; align-items: center; gap: 0.5rem }
h1 { margin: 0 auto 0 0; font-size: clamp(1.05rem, 3vw, 1.9rem); line-height: 1.1 }
header [aria-pressed=true]:not(:hover) { background: none }
h1 em { display: inline-block; color: var(--brass); transform: translateY(-0.1em) rotate(-3deg) }
main:has(> :global(.practice)) { --practice-height: 2rem }
.alert { margin: 0.5rem 0 }

@media (max-width: 760px) {
  .page { padding: 0.5rem 0.5rem 1.5rem }
  header { gap: 0 }
}
