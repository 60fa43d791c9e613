.welcome { display: grid; grid-template-columns: minmax(0, 30rem) minmax(0, 24rem); gap: 2rem 5rem; place-content: center; align-items: center; min-height: 100dvh; padding: 1.5rem }
.pitch { display: grid; gap: 1rem; font-size: 1.0625rem }
.pitch > * { margin: 0 }
.pitch h1 { font-size: clamp(2rem, 5vw, 2.75rem); line-height: 1.1 }
.kicker { display: flex; gap: .5rem; align-items: center; color: var(--primary-text); font-weight: 600 }

@media (max-width: 50rem) { .welcome { grid-template-columns: minmax(0, 24rem) } }
