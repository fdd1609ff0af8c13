.heading { display: flex; flex: 1 1 22rem; align-items: start; gap: 1rem; min-width: 0 }
.heading p { white-space: pre-line; overflow-wrap: anywhere }
.thumbnail { flex: none; width: 3.5rem; height: 3.5rem; overflow: hidden; border-radius: var(--radius) }

/* The loom needs the height more than the heading does. */
hgroup.with-terms { display: flex; flex-wrap: wrap; align-items: baseline; column-gap: .75rem }
.with-terms p:not(.terms) { width: 100% }
header { margin-block: -.5rem .75rem }
.panel { margin-top: 1rem; padding-top: 0 }
