.sums { display: grid; align-content: space-between; height: 100%; gap: 0.15rem; margin: 0; font-variant-numeric: tabular-nums }
.sums > div { display: flex; justify-content: space-between; align-items: baseline; gap: 0.75rem }
dt { color: inherit; font: inherit }
dd { margin: 0 }
small { color: var(--faint) }
.total { font: 700 1.4rem var(--font-heading) }
.judgment { color: var(--judgment) }
.luck { color: var(--luck) }
.margin { margin-top: 0.3rem; padding-top: 0.35rem; border-top: 3px double var(--faint) }
