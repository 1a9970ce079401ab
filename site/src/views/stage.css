.stage { overflow: hidden; background: var(--card); border: 1px solid var(--border); border-radius: var(--panel-radius) }

.readers { display: grid; grid-template-columns: repeat(5, minmax(0, 1fr)); gap: 0; margin: 0; overflow: hidden }
.readers :global([role=tab]) { display: grid; justify-content: start; justify-items: start; align-content: start; white-space: normal; text-align: start; gap: 0; height: auto; margin: 0; padding: .6rem .3rem .6rem .9rem; border-radius: 0; outline-offset: -3px }
.readers :global([aria-selected=true]) { background: #ffb44314; border-color: var(--fetched) }
.reader-name { font-size: .82rem; overflow-wrap: anywhere }
.reader-wait { color: var(--foreground); font-size: 1.2rem; font-weight: 650; line-height: 1.3 }
.reader-waste { color: var(--fetched); font-size: .78rem; font-weight: 400 }

.scene { display: grid; grid-template-columns: minmax(0, 1fr) 20.5rem; gap: 0; margin: 0; padding: 0 }

@media (width < 70rem) {
  .scene { grid-template-columns: minmax(0, 1fr) }
}

@media (width < 56rem) {
  .stage, .scene { display: contents }
  .readers, .scene > :global(*) { border: 1px solid var(--border); border-radius: var(--panel-radius); background-color: var(--card) }
  .scene > :global(.breakdown) { order: 1 }
}

/* The map and the town share the first row, and the other three the second. More go in pairs. */
@media (width < 40rem) {
  .readers { grid-template-columns: repeat(6, minmax(0, 1fr)) }
  .readers :global([role=tab]) { grid-column: span 2 }
  .readers :global([role=tab]:nth-child(-n + 2)), .readers.many :global([role=tab]) { grid-column: span 3 }
}
