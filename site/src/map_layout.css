.map-layout { display: grid; grid-template-columns: 23rem minmax(0, 1fr); gap: 1.5rem; align-items: start }
.panel { display: grid; grid-template-columns: minmax(0, 1fr); gap: 1rem; overflow-wrap: anywhere }
.panel > :global(*) { margin: 0 }

@media (min-width: 60.01rem) { .map-layout > :global(.network-map) { position: sticky; top: 4.5rem } }
@media (max-width: 60rem) { .map-layout { grid-template-columns: minmax(0, 1fr) } }
