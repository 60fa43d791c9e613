.survey-card { display: grid; gap: .5rem; align-content: space-between; color: inherit; text-decoration: none }
.survey-card:hover { border-color: var(--ring) }
.survey-card h3 { font-size: 1.125rem; overflow-wrap: anywhere }
.survey-card dl { display: grid; grid-template-columns: repeat(3, 1fr); margin: .5rem 0 0; padding-top: .75rem; border-top: 1px solid var(--border) }
.survey-card dt { font-size: .8125rem; color: var(--muted-foreground) }
.survey-card dd { margin: 0; font-weight: 600; font-variant-numeric: tabular-nums }
