.mix { display: grid; grid-template-columns: minmax(0, 1fr) 18.5rem; gap: 1rem 2rem; align-items: start }
.mix :global(:is(th, td)) { padding-block: .25rem; white-space: normal }
.mix :global(:is(th, td):nth-child(2)) { width: 7.5rem }
.mix :global(input.count) { min-width: 5.75rem }
.name { overflow-wrap: anywhere }

.outcome { display: grid; gap: .6rem }
h3 { margin: 0; font-size: .95rem }
p { margin: 0 }

@media (width < 70rem) {
  .mix { grid-template-columns: minmax(0, 1fr) }
}
