.map-layout { display: grid; grid-template-columns: 23rem minmax(0, 1fr); gap: 1.5rem; align-items: start }
.panel { display: grid; grid-template-columns: minmax(0, 1fr); gap: 1.25rem; overflow-wrap: anywhere }

@media (max-width: 60rem) { .map-layout { grid-template-columns: minmax(0, 1fr) } }
