.network-map { display: grid; margin: 0; padding: 0; overflow: hidden }
.network-map :global(.zoomable-frame) { border-radius: 0; background: radial-gradient(var(--border) 1px, transparent 1px) 0 0 / 20px 20px }
.drawing { display: block; width: 100%; max-height: 80vh }

figcaption { display: grid; gap: .25rem; padding: .75rem 1rem; border-top: 1px solid var(--border); font-size: .8125rem; color: var(--muted-foreground) }
.legend { display: flex; flex-wrap: wrap; gap: .25rem 1.25rem; margin: 0; padding: 0; list-style: none }
.legend li { display: flex; gap: .375rem; align-items: center; margin: 0 }
.legend svg { width: 1.5rem }

text { text-anchor: middle; dominant-baseline: central; font-variant-numeric: tabular-nums }
.failed-loop { fill: var(--destructive); fill-opacity: .11 }

/* Each standing has its own kind of line as well as its own color. */
.reading { --ink: var(--muted-foreground) }
.reading .line { fill: none; stroke: var(--ink); stroke-width: 2.5; stroke-linecap: round }
.reading rect { fill: var(--card); stroke: var(--ink); stroke-width: 1.25 }
.reading text { fill: var(--ink); font-size: 12px; font-weight: 600 }
.reading.checked { --ink: var(--success) }
.reading.unchecked .line { stroke-width: 1.5; stroke-dasharray: 6 5 }
.reading.set_aside .line { stroke-width: 2; stroke-dasharray: 0 6 }
.reading.set_aside text { text-decoration: line-through }
.reading.set_aside rect { stroke: var(--border) }
.reading.suspect { --ink: var(--destructive) }
.reading.suspect .line { stroke-width: 4.5 }
.reading.shared .line { stroke-width: 9 }
.reading.shared rect { fill: var(--destructive) }
.reading.shared text { fill: var(--card) }

.marker rect { fill: var(--card); stroke: var(--input) }
.marker .name { fill: var(--foreground); font-size: 13px; font-weight: 600 }
.marker .height { fill: var(--muted-foreground); font-size: 12px }
.marker.known rect { fill: var(--primary); stroke: var(--primary) }
.marker.known text { fill: var(--primary-foreground) }
.marker.doubtful rect { fill: var(--warning-soft); stroke: var(--warning-mark) }
.marker.doubtful .height { fill: var(--warning) }
.marker.no_height rect { fill: var(--muted); stroke-dasharray: 3 3 }
