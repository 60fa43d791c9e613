h1 { overflow-wrap: anywhere }
h1 .badge { margin-inline-start: .75rem; vertical-align: middle }

.sections { display: flex; margin-block: .5rem 1.25rem; gap: 1.5rem; overflow-x: auto; box-shadow: inset 0 -1px var(--border) }
.sections a { padding-block: .5rem; color: var(--muted-foreground); font-weight: 500; text-decoration: none; border-bottom: 2px solid transparent; outline-offset: -2px }
.sections a:hover { color: var(--foreground) }
.sections a[aria-current] { color: var(--foreground); border-color: var(--primary) }

@media (max-width: 30rem) { .sections { gap: 0; justify-content: space-between } }
