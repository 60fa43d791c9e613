.survey-card { display: grid; gap: .5rem; align-content: space-between; color: inherit; text-decoration: none }
.survey-card:hover { border-color: var(--ring) }
.survey-card h3 { font-size: 1.125rem; overflow-wrap: anywhere }
.survey-card dl { margin-top: .5rem; padding-top: .75rem; border-top: 1px solid var(--border) }
