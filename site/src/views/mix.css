.mix { display: grid; grid-template-columns: minmax(0, 1fr) 18.5rem; gap: 1rem 2rem; align-items: start }
.mix :global(:is(th, td)) { padding-block: .25rem; white-space: normal }
.mix :global(:is(th, td):nth-child(2)) { width: 7.5rem }
.mix :global(input.count) { min-width: 5.75rem }
.name { overflow-wrap: anywhere }

.outcome { display: grid; gap: .6rem }
h3 { margin: 0; font-size: .95rem }
p { margin: 0 }
dl { display: grid; grid-template-columns: auto 1fr; gap: 0; margin: 0 }
dt, dd { margin: 0; padding-block: .4rem; border-top: 1px solid var(--border); font-size: inherit }
dd { font-weight: 600; text-align: end }

@media (width < 70rem) {
  .mix { grid-template-columns: minmax(0, 1fr) }
}
