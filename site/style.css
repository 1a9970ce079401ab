@import "stet/look";

@palette { color: #ffb443; gray: cool }

:root {
  --font-size: 14px;
  --panel-radius: 12px;
  --asked: #8ef6ff;
  --fetched: #ffb443;
  --stage: #0a1020;
}

/* The page is dark on a screen, and light on paper. */
:root, .dark {
  --background: light-dark(#fff, #0d111b);
  --card: light-dark(#fff, #141a28);
  --muted: light-dark(#f1f3f7, #1d2538);
  --secondary: light-dark(#f1f3f7, #232c43);
  --border: light-dark(#d9dde6, #273047);
}

.app { max-width: 100rem; margin: 0 auto; padding: .9rem 1.25rem 3rem }

.masthead { display: flex; flex-wrap: wrap; align-items: center; gap: .5rem .8rem; margin-bottom: .9rem }
.masthead > svg { width: 2.1rem; height: 2.1rem; color: var(--fetched); stroke-width: 1.4 }
.masthead hgroup { flex: 1 1 16rem }
.masthead h1 { margin: 0; font-size: 1.25rem }
.masthead p { margin: 0; color: var(--muted-foreground) }
.masthead .row { --gap: .25rem }
#damaged-link { margin-bottom: .9rem }
.toast { overflow-wrap: anywhere }

.workbench { display: grid; grid-template-columns: 20rem minmax(0, 1fr); gap: .75rem 1rem; align-items: start }
.results { grid-column: 2; display: grid; grid-template-columns: minmax(0, 1fr); gap: .75rem }

.panel { --background: var(--card); display: grid; grid-template-columns: minmax(0, 1fr); gap: .9rem; padding: 1rem; background: var(--card); border: 1px solid var(--border); border-radius: var(--panel-radius); scroll-margin: .75rem }
.panel h2 { margin: 0; font-size: 1.1rem }

.figures { display: grid; grid-template-columns: auto 1fr; gap: 0; margin: 0 }
.figures > * { margin: 0; padding-block: .4rem; border-top: 1px solid var(--border); font-size: inherit }
.figures dd { font-weight: 600; text-align: end }

input.count { width: 100%; min-width: 0; color: var(--foreground); font-size: var(--font-size); font-variant-numeric: tabular-nums; text-align: end }
input[type=range] { width: 100%; min-width: 0; margin: 0 }

@media (width >= 56rem) {
  .workbench > aside { grid-area: 1 / 1 / span 2; position: sticky; top: .75rem; max-height: calc(100dvh - 1.5rem); overflow-y: auto }
}

@media (width < 56rem) {
  .app { padding-inline: .75rem }
  .workbench { grid-template-columns: minmax(0, 1fr) }
  /* The controls come straight after the cube, so that both can be seen at once. */
  .results { display: contents }
  .totals, .panel { order: 2 }
}

/* A swatch before a word ties it to that color in the drawings. */
.key::before { content: ""; display: inline-block; width: .7em; height: .7em; margin-inline-end: .4em; border-radius: 2px }
.key-asked::before { background: var(--asked) }
.key-fetched::before { background: var(--fetched) }
.key-file::before { width: 1em; height: 1px; vertical-align: middle; background: #cddaff }
