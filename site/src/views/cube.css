figure { position: relative; display: grid; grid-template-rows: 1fr auto; min-width: 0; margin: 0; background: radial-gradient(ellipse at 50% 45%, #17244a, var(--stage) 72%) }
.toolbar { position: absolute; inset: .6rem .6rem auto; display: flex; justify-content: space-between; pointer-events: none }
.toolbar > * { pointer-events: auto }
figcaption { display: flex; flex-wrap: wrap; gap: .2rem .9rem; margin: 0; padding: 0 .9rem .6rem; color: var(--muted-foreground); font-size: .78rem }
#cube-scale { margin-inline-start: auto }

/* A finger that moves up or down still scrolls the page. */
#cube { align-self: center; width: 100%; max-height: max(22rem, 100dvh - 18rem); cursor: grab; touch-action: pan-y; user-select: none; outline: none }
figure:has(#cube:focus-visible) { outline: 2px solid var(--ring); outline-offset: -2px }
#cube:active { cursor: grabbing }
#cube :global(:is(rect, path, polygon)) { vector-effect: non-scaling-stroke; stroke-linejoin: round }
text { fill: #a9b8dc; font-size: 12.5px }

@media (width < 36rem) {
  #cube { margin-top: 2rem }
  text { font-size: 17px }
}

.walls :global(.face-map .climate) { fill: url(#zones-map) }
.walls :global(.face-side .climate) { fill: url(#zones-side); fill-opacity: .6 }
.walls :global(.face-front .climate) { fill: #27408f; fill-opacity: .8 }
.walls :global(.warm) { fill: #c4506a }
.walls :global(.cool) { fill: #101c55 }
.walls :global(.land) { fill: #fff; fill-opacity: .38 }
.walls :global(.chunk-lines) { stroke: var(--stage); stroke-width: 1.2; stroke-opacity: .75 }

.glass :global(.pane) { fill: #9db8ff; fill-opacity: .03; stroke: #cddaff; stroke-opacity: .6 }
.glass :global(.land) { display: none }
.glass :global(.chunk-lines) { stroke: #cddaff; stroke-opacity: .08 }
.glass :global(.file-lines) { stroke: #cddaff; stroke-opacity: .28 }

#cube :global(.footprint) { fill: none; stroke: var(--fetched); stroke-width: 1.5; stroke-dasharray: 4 3 }
.fetched :global(.pane) { fill: var(--fetched); fill-opacity: .94; stroke: #ffe2ae }
.fetched :global(.face-front .pane) { fill: #e08a1e }
.fetched :global(.face-side .pane) { fill: #b56612 }
.fetched :global(.land) { fill: #8a4a05; fill-opacity: .45 }
.fetched :global(.chunk-lines) { stroke: #4d2800; stroke-opacity: .8 }

.asked :global(.pane) { fill: var(--asked); fill-opacity: .5; stroke: var(--asked); stroke-width: 1.5 }
.asked :global(.face-map .pane) { fill-opacity: 0 }
.asked :global(.land) { display: none }
