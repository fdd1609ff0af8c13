.classmate { display: grid; max-width: 100%; grid-template-columns: auto auto; align-items: center; gap: 0 .625rem; padding: .5rem 1rem .5rem .625rem; border: 1px solid var(--border); border-radius: var(--radius); background: var(--card); line-height: 1.25; text-align: start; overflow-wrap: anywhere }
.classmate[aria-pressed=true] { border-color: var(--ring); background: var(--selected) }
.classmate > :global(.avatar) { grid-row: span 2 }
.classmate small { color: var(--muted-foreground) }
