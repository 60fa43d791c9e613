/* Each standing has its own kind of line as well as its own color. */
.reading { --tone: var(--muted-foreground); --ink: var(--tone) }
.reading .line { fill: none; stroke: var(--ink); stroke-width: 2.5; stroke-linecap: round }
.reading rect { fill: var(--card); stroke: var(--ink); stroke-width: 1.25 }
.reading text { fill: var(--ink); font-size: 12px; font-weight: 600; text-anchor: middle; dominant-baseline: central }
.reading.checked { --tone: var(--success) }
.reading.unchecked .line { stroke-width: 1.5; stroke-dasharray: 6 5 }
.reading.set_aside .line { stroke-width: 2; stroke-dasharray: 0 6 }
.reading.set_aside text { text-decoration: line-through }
.reading.set_aside rect { stroke: var(--border) }
.reading.suspect { --tone: var(--destructive) }
.reading.suspect .line { stroke-width: 4.5 }
.reading.shared .line { stroke-width: 9 }
.reading.shared rect { fill: var(--ink) }
.reading.shared text { fill: var(--card) }

.reading-number { flex: none; min-width: 1.75rem; padding-inline: .375rem; border: 1px solid var(--ink); border-radius: 1rem; color: var(--ink); font-size: .8125rem; font-weight: 600; line-height: 1.375rem; text-align: center }
.reading-number.set_aside { text-decoration: line-through }
.reading-number.shared { background: var(--destructive); color: var(--card) }
