.add-markers { display: grid; grid-template-columns: 1fr auto; gap: .75rem; align-items: end; max-width: none }
.add-markers :global(.form-error) { grid-column: 1 / -1 }

@media (max-width: 30rem) { .add-markers { grid-template-columns: 1fr } }
