.heading { display: flex; flex: 1 1 22rem; align-items: start; gap: 1rem; min-width: 0 }
.heading p { white-space: pre-line; overflow-wrap: anywhere }
.thumbnail { flex: none; width: 3.5rem; height: 3.5rem; overflow: hidden; border-radius: var(--radius) }

/* The loom needs the height more than the heading does. */
header { margin-block: -.5rem .75rem }
.panel { margin-top: 1rem; padding-top: 0 }
