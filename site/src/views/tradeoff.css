svg { width: 100%; max-height: 27rem }
rect { fill: var(--stage) }
path { stroke: var(--border) }
text { fill: var(--muted-foreground); font-size: 11px; pointer-events: none }
.title { fill: var(--foreground); font-size: 12px; text-anchor: middle }
polyline { fill: none; stroke: var(--fetched); stroke-opacity: .5 }

/* The clear stroke makes a small dot easy to click. */
.suggestion { fill: var(--fetched); stroke: transparent; stroke-width: 8; cursor: pointer }
.suggestion:hover, .chosen { fill: #fff3dd; stroke: #ffb44366 }
.yours { fill: none; stroke: var(--asked); stroke-width: 2; pointer-events: none }
.yours-label { fill: var(--asked); font-weight: 600 }

@media (width < 36rem) {
  text, .title { font-size: 15px }
}
