.level-bar { position: relative; min-width: 10rem; height: 2px; margin-inline: .5rem; background: var(--border) }
.level-bar span { position: absolute; top: 50%; width: .625rem; height: .625rem; border-radius: 50%; background: var(--chart-1); translate: -50% -50% }
