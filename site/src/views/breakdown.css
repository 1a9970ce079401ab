.breakdown { display: grid; gap: .6rem 1.5rem; align-content: space-between; padding: .9rem 1rem }
p { margin: 0 }

dl { display: grid; grid-template-columns: auto 1fr; gap: .2rem .75rem; margin: 0; padding-block: .7rem; border-block: 1px solid var(--border) }
dt, dd { margin: 0 }
dt { white-space: nowrap }
dd { font-weight: 600; text-align: end; overflow-wrap: anywhere }

.ruler { display: grid; gap: .2rem }
.ruler p { display: flex; justify-content: space-between; align-items: baseline; gap: .5rem }
b { font-weight: 550 }
.place, small { color: var(--muted-foreground); font-size: .78rem }
small + small { white-space: nowrap; font-style: italic }

svg { width: 100%; height: 1.4rem; border-radius: 3px }
rect, path { vector-effect: non-scaling-stroke }
path { stroke: var(--card); stroke-width: 1.5 }
.rest { fill: #2b3757 }
.ruler-fetched { fill: var(--fetched) }
.ruler-asked { fill: var(--asked); stroke: var(--stage); stroke-width: 2; paint-order: stroke }

@media (40rem <= width < 70rem) {
  .breakdown { grid-template-columns: 1fr 1fr }
}
