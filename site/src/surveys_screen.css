.survey-card { display: grid; gap: .5rem; align-content: space-between; color: inherit; text-decoration: none }
.survey-card:hover { border-color: var(--ring) }
.survey-card h3 { font-size: 1.125rem; overflow-wrap: anywhere }
.survey-card > * { margin: 0 }
.card-grid { --card-width: 22rem }

/* The readings in use, by whether they're checked, suspect or neither. */
.shares { display: flex; height: .5rem; margin-block: .5rem; border-radius: .25rem; background: var(--accent); overflow: hidden }
.shares .checked { background: var(--success-mark) }
.shares .suspect { background: var(--destructive) }
