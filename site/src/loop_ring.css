.ring { display: block; width: 100%; overflow: visible }
text { text-anchor: middle; dominant-baseline: central; font-variant-numeric: tabular-nums }
.inside { fill: var(--destructive); fill-opacity: .08 }
.corner { fill: var(--foreground); stroke: var(--card); stroke-width: 2 }
foreignObject { overflow: visible }
.name-box { display: flex; flex-direction: column; align-items: center; height: 100%; text-align: center }
.name-box.right { align-items: start; text-align: left }
.name-box.left { align-items: end; text-align: right }
.name { color: var(--foreground); font-size: 14px; font-weight: 600; overflow-wrap: anywhere; text-wrap: balance }
.rise, .unit { fill: var(--muted-foreground); font-size: 14px }
.misclosure { fill: var(--destructive); font-size: 26px; font-weight: 700 }
