.heading { display: flex; flex: 1 1 22rem; align-items: start; gap: 1rem; min-width: 0 }
.heading p { white-space: pre-line; overflow-wrap: anywhere }
.thumbnail { flex: none; width: 4rem; height: 4rem; overflow: hidden; border-radius: var(--radius) }
