.stable { display: grid; grid-template-columns: 1fr 1fr; gap: 0.75rem }

.horse-card {
  min-width: 0;
  padding: 0.4rem 0.7rem 0.7rem;
  border: 1px solid var(--line);
  border-top: 3px solid var(--livery);
  border-radius: 12px;
  background: var(--panel);
}
header { display: flex; align-items: center; gap: 0.6rem; margin-bottom: 0.4rem }
header svg { width: 42px; overflow: visible }
h2 { margin: 0; font-size: 1.3rem }
.place { margin-right: auto; color: var(--faint) }
.resting { display: grid; place-items: center; min-height: 7.6rem; margin: 0; color: var(--faint); font-style: italic }

.heat { display: inline-flex; align-items: center; gap: 0.5em; white-space: nowrap; font-variant-numeric: tabular-nums }
.marks { display: inline-flex; gap: 2px }
.marks i { width: 0.45em; height: 0.95em; border-radius: 2px; background: #fff2; transition: background 0.3s }
.marks .lit { background: var(--fire) }

.orders { display: grid; grid-template-columns: repeat(5, minmax(0, 1fr)); gap: 0.4rem }
.order {
  display: grid;
  grid-template-columns: 100%;
  justify-items: center;
  align-content: start;
  gap: 1px;
  min-height: 7.6rem;
  padding: 0.4rem 0.3rem 0.25rem;
  border-radius: 9px;
  color: var(--ink);
  background: linear-gradient(#fbf3df, #e9d8ad);
  box-shadow: 0 3px 0 #96743a;
  line-height: 1.25;
  text-align: center;
  cursor: pointer;
  transition: transform 0.1s, opacity 0.2s;
}
.order:last-child { background: linear-gradient(#eef8f8, #c3dcdf); box-shadow: 0 3px 0 #5f8b91 }
.order:focus-visible { outline: 3px solid var(--livery); outline-offset: 2px }
.order[aria-disabled=true] { opacity: 0.45; cursor: default }
.order:not([aria-disabled=true]):hover { transform: translateY(-2px) }
.order:not([aria-disabled=true]):active { transform: translateY(2px) }

/* The figure is in the middle of the button, unless it has to make way for the key. */
.beside-key { display: grid; grid-template-columns: minmax(max-content, 1fr) auto 1fr; align-items: center; width: 100% }
.beside-key b { grid-column: 2 }
kbd { justify-self: start; margin-right: 3px; padding: 0 0.3em; min-width: 1.4em; border: 1px solid #0003; color: #5c4a2c; background: none; box-shadow: none; font-size: 0.68rem }
.kind, .warming { color: #5c4a2c; font-size: 0.78rem }
b { font: 700 1.7rem/1.1 var(--font-heading) }
.word { font-size: 1.3rem; line-height: 1.87rem }
.odds { font-size: 0.84rem; font-weight: 600 }
.risk { width: 84%; height: 5px; margin: 2px 0; border-radius: 3px; background: #0002; overflow: hidden }
.risk i { display: block; height: 100%; background: var(--red) }
.effect { display: grid; color: #1d5c3a; font-size: 0.75rem; font-weight: 600 }
.effect .own { color: #a82414 }

@media (max-width: 1000px) {
  .stable { grid-template-columns: 1fr; gap: 0.5rem }
}

@media (max-width: 760px) {
  .horse-card { padding: 0.2rem 0.4rem 0.55rem }
  header { margin-bottom: 0.2rem; font-size: 0.85rem }
  header svg { width: 30px }
  h2 { font-size: 1.05rem }
  kbd, .warming { display: none }
  .orders { gap: 0.25rem }
  .order, .resting { min-height: 6.2rem }
  .order { padding: 0.3rem 1px 0.15rem }
  b, .word { font-size: 1.3rem; line-height: 1.1 }
  .effect { padding: 0 1px }
  .kind, .odds, .effect { font-size: 0.68rem; font-weight: 400; line-height: 1.15 }
}

@media (forced-colors: active) {
  .marks i, .risk { border: 1px solid CanvasText; background: Canvas }
  .marks .lit, .risk i { background: CanvasText }
  .risk { height: 7px; margin: 1px 0 }
  .effect .own { forced-color-adjust: none; padding: 0 2px; border-radius: 3px; color: Canvas; background: CanvasText }
}
