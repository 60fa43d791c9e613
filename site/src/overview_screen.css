.verdict { display: grid; gap: .25rem; padding: 1rem 1.25rem; border-radius: var(--radius); background: var(--secondary) }
.verdict > * { margin: 0 }
.verdict h2 { font-size: 1.5rem }
.verdict.closes { background: var(--success-soft) }
.verdict.closes h2 { color: var(--success) }
.verdict.fails_to_close { background: var(--destructive-soft) }
.verdict.fails_to_close h2 { color: var(--destructive) }
