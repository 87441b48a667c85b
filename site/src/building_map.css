.map { margin: 0; overflow: hidden; border: 1px solid var(--border); border-radius: var(--radius); background: var(--card) }
.zoomer { padding-bottom: 1.75rem; background: var(--card) }
.drawing { display: block; width: 100%; min-height: 20rem; max-height: 38rem; background: var(--card) }

/* A finger on the diagram drags it, so leave some of the page to scroll by. */
@media (width < 56rem) { .drawing { min-height: min(20rem, 55svh); max-height: 55svh } }

/* The lines differ in pattern as well as in colour. */
.line { fill: none; stroke: var(--tone); stroke-width: 3; stroke-linecap: round }
.fit-unknown .line { stroke-dasharray: 8 7 }
.fit-blocked .line { stroke-dasharray: 0 7 }
.passage { color: var(--tone) }
.passage circle { fill: var(--card); stroke: var(--tone); stroke-width: 2 }
.passage.on-way { color: var(--card) }
.passage.on-way circle { fill: var(--tone) }
.passage.on-way .line { stroke-width: 5 }
.has-way .passage:not(.on-way) .line { stroke-width: 1.5 }

.flag circle { fill: var(--warning-soft); stroke: var(--warning); stroke-width: 1.5 }
.flag, .flag-key > :global(svg) { color: var(--warning) }
.flag-key { display: inline-flex; align-items: center; gap: 0.4rem }

.place rect { fill: var(--muted); stroke: var(--input) }
.place text { fill: var(--foreground); font-size: 13px; font-weight: 600; text-anchor: middle; dominant-baseline: central }
.place.on-way rect { fill: var(--selected); stroke: var(--primary-text); stroke-width: 2 }

figcaption { display: flex; flex-wrap: wrap; gap: 0.3rem 1.25rem; margin: 0; padding: 0.6rem 1rem; border-top: 1px solid var(--border) }
.key::before { content: ""; display: inline-block; width: 1.5rem; margin-right: 0.4rem; border-top: 3px solid var(--tone); vertical-align: middle }
.key.fit-unknown::before { border-top-style: dashed }
.key.fit-blocked::before { border-top-style: dotted }
