.heading { display: flex; flex: 1 1 22rem; align-items: start; gap: 1rem; min-width: 0 }
.heading h1 { display: flex; flex-wrap: wrap; align-items: center; gap: .25rem .75rem; overflow-wrap: anywhere }
.heading p { white-space: pre-line; overflow-wrap: anywhere }
.thumbnail { flex: none; width: 4rem; height: 4rem; overflow: hidden; border-radius: var(--radius) }
