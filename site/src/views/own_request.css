.request-bar { grid-column: 1 / -1; display: flex; flex-wrap: wrap; align-items: center; gap: .4rem .6rem; padding: .4rem .9rem; border-bottom: 1px solid var(--border) }
.request-bar label { flex: 0 1 26rem; display: flex; align-items: center; gap: .5rem; min-width: 0; color: var(--muted-foreground); font-size: .78rem; font-weight: 400 }
.request-bar input { flex: 1; min-width: 0; height: 2rem; min-height: 0; color: var(--foreground); font-size: var(--font-size) }
.request-bar small { flex: 1 1 9rem; text-align: end }

.own-request {
  grid-column: 1 / -1;
  display: grid;
  grid-template-columns: repeat(4, minmax(0, 1fr));
  gap: .75rem 1.25rem;
  padding: .7rem 1rem;
  border-top: 1px solid var(--border);
}
.span { display: grid; grid-template-columns: auto minmax(0, 1fr) 4.6rem; gap: .25rem .35rem; align-items: center }
b { grid-column: 1 / -1; font-weight: 550 }
small { color: var(--muted-foreground); font-size: .78rem }

.region { grid-column: 1 / -1; display: flex; flex-wrap: wrap; align-items: center; gap: .25rem .6rem }
.region label { font-size: inherit; font-weight: 550 }
.region input { flex: 0 1 24rem; min-width: 0; font-variant-numeric: tabular-nums }

@media (width < 78rem) {
  .own-request { grid-template-columns: repeat(auto-fit, minmax(max(15rem, 40%), 1fr)) }
}

@media (width < 70rem) {
  .request-bar label { flex: 1 1 60% }
}
