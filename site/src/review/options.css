.key { display: flex; flex-wrap: wrap; justify-content: space-between; gap: 0 1rem; margin: 0 0 0.25rem; color: var(--faint); font-size: 0.8rem }
.key i { margin: 0 0.3em 0 0.4em }

.options { margin: 0; padding: 0; list-style: none; font-variant-numeric: tabular-nums }
li { display: grid; grid-template-columns: 9.2rem 2.4rem 1fr 3rem; align-items: center; gap: 0.4rem; margin: 0; padding: 0.1rem 0.5rem; border-radius: 6px }
.chosen { background: #ffffff1c; box-shadow: inset 0 0 0 1px var(--brass) }
.chosen .name::after { content: " ◂" / ", chosen"; color: var(--brass) }
.odds { color: var(--faint); text-align: right }
b { text-align: right }
.sure-win { color: #8fdc9a; font-weight: 700; text-align: center; white-space: nowrap }

i { display: inline-block; width: 7px; height: 7px; border-radius: 50% }
.hiccup { background: #ff6a57 }
.clean { background: #8fdc9a }
.expected { width: 4px; height: 13px; border-radius: 2px; background: var(--cream); vertical-align: middle }
.spread { position: relative; height: 1rem; margin: 0 0.5rem }
.spread > * { position: absolute; top: 50%; translate: -50% -50% }
.spread .range { height: 2px; background: #fff4; translate: 0 -50% }

/* As on the chart, a hiccup is a ring. */
@media (forced-colors: active) {
  .chosen { outline: 2px solid Highlight; outline-offset: -2px }
  .hiccup, .clean { width: 10px; height: 10px; border: 2px solid CanvasText }
  .hiccup { background: Canvas }
  .clean, .expected, .spread .range { background: CanvasText }
  .expected { height: 15px; outline: 1px solid Canvas }
}
