/* The track shrinks in a short window, so that the controls stay in sight. */
.stage {
  position: relative;
  container-type: inline-size;
  max-width: max(760px, (100dvh - 272px - var(--practice-height, 0px)) * 1200 / 526);
  margin: 0 auto 0.4rem;
}

h2 { margin: 0 0 0.2em; color: var(--brass); font-size: 1.45em; line-height: 1.15 }
p { margin: 0 0 0.2em; line-height: 1.3 }
[role=log] p:not(:last-child), .to-run { color: var(--faint) }
.rival-horse { display: flex; justify-content: space-between; white-space: nowrap }
.rival-horse b { color: color-mix(in srgb, var(--livery), white 45%) }

/* On a wide screen the words sit in the infield, on either side of the wheel.
   track/course.stet says where, so that the horses keep clear of them. */
@media (min-width: 761px) {
  .commentary, .rival-stable { position: absolute; top: 41%; font-size: max(1.27cqw, 11.5px); pointer-events: none }
  .commentary { left: 17.5%; width: 24.5% }
  .rival-stable { left: 57.3%; width: 25.2% }
  .rival-horse :global(.marks i) { width: 0.25em }

  /* The words stop shrinking with the track here, so the gauges give way. */
  @container (width < 905px) {
    .rival-horse :global(.marks) { display: none }
  }
}

@media (max-width: 760px) {
  .stage { display: grid; grid-template-columns: 1fr auto; gap: 0.4rem 0.75rem; max-width: 520px; font-size: 0.8rem }
  .stage > :global(svg) { grid-column: 1 / -1 }
  .commentary { min-height: 8.8em }
  h2 { font-size: 1.25em }
  .rival-horse { flex-direction: column }
  .to-run { font-size: 0.9em }
}

.finish {
  display: grid;
  justify-items: center;
  gap: 0.5rem;
  padding: 1.2rem;
  border: 1px solid var(--brass);
  border-radius: 12px;
  background: var(--panel);
  text-align: center;
}
.finish h2 { margin: 0; font-size: 1.9rem }
.finish .row { justify-content: center }
