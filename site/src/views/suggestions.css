.limits { display: grid; grid-template-columns: 1fr 1fr 2fr; gap: .5rem .75rem }
label { min-width: 0; gap: .15rem; color: var(--muted-foreground); font-size: .78rem; font-weight: 400 }
select { width: 100%; color: var(--foreground); font-size: var(--font-size) }

.chooser { display: grid; grid-template-columns: minmax(0, 1fr) 18.5rem; gap: 1rem; align-items: start }
.choice { display: grid; gap: .9rem }
.leanings { display: flex; justify-content: space-between }
dl { display: grid; grid-template-columns: auto 1fr; gap: 0; margin: 0 }
dt, dd { margin: 0; padding-block: .4rem; border-top: 1px solid var(--border); font-size: inherit }
dd { font-weight: 600; text-align: end }

@media (width < 70rem) {
  .chooser { grid-template-columns: minmax(0, 1fr) }
  .limits { grid-template-columns: 1fr 1fr }
  .limits > :last-child { grid-column: 1 / -1 }
}
