.loop-card { display: grid; gap: .25rem; align-content: start; color: inherit; text-decoration: none }
.loop-card:hover { border-color: var(--ring) }
.loop-card > * { margin: 0 }
.rings { --card-width: 26rem; margin-block: 1rem 2rem }
