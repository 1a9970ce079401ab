aside { background: var(--card); border: 1px solid var(--border); border-radius: var(--panel-radius) }
section { display: grid; gap: .5rem; padding: .8rem 1rem }
section + section { border-top: 1px solid var(--border) }
h2 { display: flex; justify-content: space-between; margin: 0; font-size: .95rem }
output { color: var(--primary-text); font-variant-numeric: tabular-nums }
small, summary, label { color: var(--muted-foreground); font-size: .78rem; font-weight: 400 }
label { gap: .15rem }
select { width: 100%; color: var(--foreground); font-size: var(--font-size) }
details, summary { margin: 0; padding: 0; border: 0 }

.pairs, .fours { display: grid; gap: .4rem; grid-template-columns: repeat(2, minmax(0, 1fr)) }
.fours { grid-template-columns: repeat(4, minmax(0, 1fr)) }
.pairs > select { grid-column: 1 / -1 }

.chunk-side { display: grid; grid-template-columns: minmax(0, 1fr) 6rem; gap: 0 .75rem; align-items: center }
.chunk-side p { grid-column: 1 / -1; display: flex; gap: .5rem; align-items: baseline; margin: 0; white-space: nowrap }
.chunk-side b { font-weight: 550 }
.chunk-side small { overflow: hidden; text-overflow: ellipsis }
