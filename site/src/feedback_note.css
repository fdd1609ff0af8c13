.note { display: grid; grid-template-columns: auto 1fr; gap: .125rem .75rem; padding: .75rem 1rem; border-radius: var(--radius); background: var(--selected) }
.note > :global(.avatar) { grid-row: span 2 }
.note p { margin: 0 }
.words { white-space: pre-line; overflow-wrap: anywhere }
form { max-width: 44rem }
