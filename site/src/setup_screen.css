.setup { display: grid; grid-template-columns: minmax(0, 36rem) minmax(0, 24rem); gap: 1.5rem; align-items: start }
.setup > * { margin: 0 }

@media (max-width: 50rem) { .setup { grid-template-columns: minmax(0, 1fr) } }
