.network-map { display: grid; margin: 0; padding: 0; overflow: hidden }
.network-map :global(.zoomable-frame) { border-radius: 0; background: radial-gradient(var(--border) 1px, transparent 1px) 0 0 / 20px 20px }
.drawing { display: block; width: 100%; min-height: 20rem; max-height: 72vh }

figcaption { display: grid; gap: .25rem; padding: .75rem 1rem; border-top: 1px solid var(--border); font-size: .8125rem; color: var(--muted-foreground) }
.legend { display: flex; flex-wrap: wrap; gap: .25rem 1.25rem; margin: 0; padding: 0; list-style: none }
.legend li { display: flex; gap: .375rem; align-items: center; margin: 0 }

text { text-anchor: middle; dominant-baseline: central; font-variant-numeric: tabular-nums }

/* Loops are darker where they overlap, but never so dark that they hide a red line. */
.areas { opacity: .28 }
.area { fill: var(--success); fill-opacity: .4 }
.halo { fill: none; stroke: var(--chart-1); stroke-opacity: .35; stroke-width: 30; stroke-linecap: round }
.area.failed { fill: var(--destructive) }

/* A faded marker or number stays solid, so that what's under it doesn't show through. */
.faded :global(.line), .faded .marker text { opacity: .3 }
.numbers .faded :global(.reading) { --ink: color-mix(in srgb, var(--tone) 30%, var(--card)) }
.faded .marker.marker rect { fill: var(--card); stroke: var(--border) }
.faded .marker.marker text { fill: var(--foreground) }

.drawing a { text-decoration: none }
.drawing a:hover :global(rect) { stroke-width: 2.5 }

.marker rect { fill: var(--card); stroke: var(--input) }
.marker .name { fill: var(--foreground); font-size: 13px; font-weight: 600 }
.marker .height { fill: var(--muted-foreground); font-size: 12px }
.marker.known rect { fill: var(--primary); stroke: var(--primary) }
.marker.known text { fill: var(--primary-foreground) }
.marker.doubtful rect { fill: var(--warning-soft); stroke: var(--warning-mark) }
.marker.doubtful .height { fill: var(--warning) }
.marker.no_height rect { fill: var(--muted); stroke-dasharray: 3 3 }
