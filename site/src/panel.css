.panel-heading { display: grid; gap: .5rem }
.panel-heading a { display: flex; gap: .25rem; align-items: center; justify-self: start; text-decoration: none }
.panel-heading h2 { font-size: 1.5rem }
.total { font-weight: 600; background: var(--muted) }
