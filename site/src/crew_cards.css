.crew { display: grid; gap: .25rem; align-content: start; overflow-wrap: anywhere }
.crew > * { margin: 0 }
.new-crew { align-content: center; border-style: dashed; background: none }
