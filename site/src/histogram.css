svg { display: block; width: 100%; height: 1.5rem; margin-block: 0.2rem -0.7rem; padding-inline: 4px }
path { stroke-width: 0.82 }
.all { stroke: var(--faint) }
.offered { stroke: var(--offer) }
.allowed { stroke: color-mix(in srgb, var(--have) 50%, var(--card)); stroke-width: 0.86 }
