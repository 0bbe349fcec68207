@import "stet/look";

@palette { color: #1d7a4c; gray: warm }

:root {
  --font-heading: "Iowan Old Style", Georgia, "Liberation Serif", serif;
  --paper: #fcf6e8;
  --rule: #e4d7ba;
  --water: #1672ad;
  --spigot: #d23b26;
}

body { background: var(--paper) }

main {
  display: grid;
  grid-template: "stage header" auto "stage gauges" minmax(0, 1fr) "tools options" 5rem / minmax(0, 1fr) 20rem;
  height: 100dvh;
  background: var(--paper);
}

main > header { grid-area: header; padding: 1rem 1.25rem }

h1 { margin: 0 0 0.75rem; font-size: 1.45rem; font-style: italic; color: #17573a }

canvas { grid-area: stage; width: 100%; height: 100%; background: #6f9f45; touch-action: none; user-select: none }
canvas:focus-visible { outline: 3px solid white; outline-offset: -5px }
canvas.can-press { cursor: pointer }

.spigot { display: grid; grid-template-columns: 1fr auto; font-size: 1rem; font-weight: 600 }
.spigot > span { grid-column: 1 }
.spigot b { grid-column: 2; color: var(--spigot); font-variant-numeric: tabular-nums }
.spigot input { grid-column: 1 / -1; width: 100% }

.toolbar {
  grid-area: tools;
  display: flex;
  gap: 0.5rem 1.25rem;
  align-items: center;
  padding: 0.625rem 1rem;
}

.tools, .options { display: flex; gap: 0.375rem }
.options { grid-area: options; padding: 0.625rem 1.25rem }

:is(.tools, .options) button {
  flex-direction: column;
  gap: 0.125rem;
  width: 4rem;
  height: 3.75rem;
  padding: 0;
  border: 1px solid var(--rule);
  border-radius: 0.75rem;
  background: #fffdf7;
}

.options button { flex: auto; width: auto }

:is(.tools, .options) button:enabled:hover { border-color: var(--primary) }
:is(.tools, .options) button[aria-pressed=true] { background: var(--primary); color: var(--primary-foreground) }
:is(.tools, .options) svg { width: 1.375rem; height: 1.375rem; color: inherit }

.hint { display: flex; flex: 1; gap: 1rem; align-items: center }
.hint p { flex: 1; margin: 0; line-height: 1.3 }
.hint .refusal { font-weight: 600; color: #b52a17 }
.fold { gap: 0; width: 8rem }

aside { grid-area: gauges; display: flex; flex-direction: column; padding: 0 1.25rem; overflow-y: auto }
aside section { padding: 0.75rem 0; border-top: 1px solid var(--rule) }
h2 { margin: 0 0 0.5rem; font-size: 1.05rem }

.chart { display: block; width: 100%; border-radius: 0.25rem; background: #f3ead3 }
.chart circle { fill: var(--water) }
.chart line { stroke: #4a1410; stroke-dasharray: 4 3 }
.chart text { font-size: 11px; text-anchor: end; fill: #4a1410; stroke: #f3ead3; stroke-width: 3; stroke-linejoin: round; paint-order: stroke }
.chart .split { fill: var(--water); stroke: #10303c; stroke-linejoin: round }
.chart .blister { fill: #ff5c93; stroke: #6e1020; stroke-width: 1.5 }
.chart-ends { display: flex; justify-content: space-between; margin: 0.375rem 0 0 }
.summary { min-height: 3lh; margin: 0.375rem 0 0; line-height: 1.3; color: var(--muted-foreground) }
.chart-ends, .ledger { font-variant-numeric: tabular-nums }

.ledger { display: grid; grid-template-columns: repeat(3, 1fr); gap: 0.5rem; margin: 0 }
.ledger div { display: block }
.ledger dd { margin: 0; font-size: 1.125rem; font-weight: 700; color: var(--water) }

h2 small { float: right; font-family: var(--font-sans); font-weight: 400; color: var(--muted-foreground) }
.dares { display: grid; gap: 0.125rem; margin: 0; padding: 0 }
.dares li { position: relative; display: flex; gap: 0.5rem; align-items: center; margin: 0 }
.dares svg { color: var(--muted-foreground) }
.dares .done { text-decoration: line-through }
.dares .done, .dares .done svg { color: var(--primary-text) }

#keys { margin: 0 0 0.75rem; font-size: 0.8rem; line-height: 1.3; color: var(--muted-foreground) }

@media (pointer: coarse) {
  #keys { display: none }
}

@media (max-width: 72rem) {
  .toolbar { column-gap: 0.75rem }
  .tools button { width: 3.125rem; min-width: max-content }
  .hint { gap: 0.5rem; font-size: 0.8rem }
  .fold { width: 6rem }
}

/* The options come before the gauges, so that the patio is in sight when Undo marks a place. */
@media (max-width: 62rem) {
  main {
    grid-template: "header" auto "stage" max(18rem, 100svh - 14.5rem) "tools" auto "options" auto "gauges" auto / minmax(0, 1fr);
    height: auto;
  }

  main > header { padding: 0.5rem 1rem }
  h1 { margin-bottom: 0.25rem; font-size: 1.25rem }
  .spigot { grid-template-columns: auto 2.75rem 1fr; align-items: center }
  .spigot input { grid-column: 3 }
  .toolbar { flex-direction: column; align-items: stretch }
  .tools button { flex: 1; width: auto }
  .hint { min-height: 3.5rem }
  .options { padding: 0 1rem 0.75rem }
  aside { display: grid; grid-template-columns: repeat(auto-fit, minmax(17rem, 1fr)); column-gap: 2rem }
}

/* A phone that's held sideways has no room under the patio, so the controls go beside it. */
@media (max-width: 62rem) and (max-height: 32rem) and (orientation: landscape) {
  main { grid-template: "stage header" auto "stage tools" 1fr "stage options" auto "gauges gauges" auto / minmax(0, 1fr) 18rem }
  canvas { height: 100svh }
  main > header, .toolbar, .options { padding: 0.25rem 0.625rem }
  h1 { margin: 0.25rem 0 0; font-size: 1.1rem }
  .tools, .options { gap: 0.25rem }
  .tools { display: grid; grid-template-columns: repeat(3, 1fr) }
  .tools button { flex-direction: row; gap: 0.25rem; height: 2.75rem; font-size: 0.875rem }
  .options button { height: 3.25rem; font-size: 0.8rem }
}
