@import "stet/look";

@palette { color: #e3b452; gray: warm }

/* A fairground machine by gaslight: brass and enamel on dark green. */
:root {
  --font-heading: "Iowan Old Style", "Palatino Linotype", Palatino, Georgia, "Liberation Serif", serif;
  --ink: #1b1512;
  --cream: #f8efda;
  --brass: #e3b452;
  --fire: #ff8a3d;
  --red: #d8402f;
  --turf: #23473a;
  --panel: #1c2a26;
  --line: #3b4d46;
  --judgment: #6fd3e0;
  --luck: #ffb84d;
  --faint: #b4bfb2;
}

body {
  min-height: 100dvh;
  color: var(--cream);
  background: radial-gradient(120% 70% at 50% 15%, #20332d, #0f1715) #0f1715;
}

dialog { color: var(--cream); background: var(--panel); border: 1px solid var(--line) }
h1, h2, h3 { font-family: var(--font-heading) }

/* The review and the form book are both reports: a title bar, and then a grid of panels. */
.report { display: grid; grid-template-columns: minmax(0, 1fr) 23rem; gap: 0.75rem; margin-top: 1rem }
.report > :is(.bar, .whole) { grid-column: 1 / -1 }
.report > .bar { display: flex; flex-wrap: wrap; align-items: center; justify-content: space-between; gap: 0.5rem 1rem }
.report-title { margin: 0; color: var(--brass); font-size: clamp(1.6rem, 4vw, 2.3rem); line-height: 1.15; outline: none }
.report > .panel { --row-background: var(--panel); min-width: 0; padding: 0.75rem 1rem; border: 1px solid var(--line); border-radius: 12px; background: var(--panel) }

@media (max-width: 1000px) {
  .report { grid-template-columns: minmax(0, 1fr) }
  .report > .panel { padding: 0.6rem }
}

/* Your stable is in blues, and the rival's is in reds. */
.kettle { --livery: #35b5c4 }
.piston { --livery: #6c97f0 }
.cinder { --livery: #e2493b }
.rivet { --livery: #e0679a }

/* A high-contrast theme wipes out any background that isn't one of its own colors, and leaves an
   SVG's alone. So each sheet that draws a mark draws it again in those colors. */
@media (forced-colors: active) {
  /* The look exempts a chosen button from the theme, so any other sheet's colors would show. */
  button:is([aria-pressed=true], [aria-current]) {
    color: HighlightText !important;
    background: Highlight !important;
    border-color: Highlight !important;
    outline-color: Highlight !important;
  }
  #notices { border: 1px solid }
}
