.ring { display: block; width: 100%; overflow: visible }
text { text-anchor: middle; dominant-baseline: central; font-variant-numeric: tabular-nums }
.inside { fill: var(--destructive); fill-opacity: .08 }
.corner { fill: var(--foreground); stroke: var(--card); stroke-width: 2 }
.name { fill: var(--foreground); font-size: 14px; font-weight: 600 }
.name.right { text-anchor: start }
.name.left { text-anchor: end }
.rise, .unit { fill: var(--muted-foreground); font-size: 14px }
.misclosure { fill: var(--destructive); font-size: 26px; font-weight: 700 }
