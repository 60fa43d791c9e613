.crew { display: grid; gap: .25rem; align-content: start }
.new-crew { display: grid; grid-template-columns: 1fr auto; gap: .5rem; align-items: end; border-style: dashed; box-shadow: none }
