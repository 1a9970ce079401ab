.limits { display: grid; grid-template-columns: 1fr 1fr 2fr; gap: .5rem .75rem }
label { min-width: 0; gap: .15rem; color: var(--muted-foreground); font-size: .78rem; font-weight: 400 }
select { width: 100%; color: var(--foreground); font-size: var(--font-size) }

.chooser { display: grid; grid-template-columns: minmax(0, 1fr) 18.5rem; gap: 1rem; align-items: start }
.choice { display: grid; gap: .9rem }
.leanings { display: flex; justify-content: space-between }

@media (width < 70rem) {
  .chooser { grid-template-columns: minmax(0, 1fr) }
  .limits { grid-template-columns: 1fr 1fr }
  .limits > :last-child { grid-column: 1 / -1 }
}
