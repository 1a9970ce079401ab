.paper { --code-max-height: 32rem; display: grid; grid-template-columns: minmax(0, 1fr); gap: .75rem; margin: 0; padding: 0 }
#specification :global(td:first-child) { white-space: normal; overflow-wrap: anywhere }
