.preview { display: grid; grid-template-columns: 1fr 1fr; padding: .75rem 1rem; border-radius: var(--radius); background: var(--secondary) }
