.swatch { display: block; width: 100%; height: 100%; background: color-mix(in oklab, var(--dye) 45%, var(--undyed)) }
path { fill: none; stroke-linecap: round }
.across { stroke: var(--undyed); stroke-width: 8.4 }
.along { stroke: color-mix(in oklab, var(--dye) 82%, black); stroke-width: 9 }
.sheen { stroke: color-mix(in oklab, var(--dye) 90%, white); stroke-width: 4.6 }
.covered { display: grid; place-items: center; height: 100%; background: var(--secondary); color: var(--muted-foreground) }
.covered :global(svg) { width: 1.75rem; height: 1.75rem }
