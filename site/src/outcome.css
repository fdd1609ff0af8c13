.outcome { display: grid; grid-template-columns: auto 1fr; align-items: center; column-gap: .75rem }
.outcome :global(svg) { grid-row: span 2; width: 1.75rem; height: 1.75rem; color: var(--tone) }
.outcome strong { font-size: 1rem }
.outcome small { color: var(--muted-foreground) }
.no_match { --tone: var(--destructive) }
.passed { --tone: var(--success) }
.extra_credit { --tone: var(--warning-mark) }
.extra_credit :global(svg) { fill: currentColor }
.unfinished { --tone: var(--muted-foreground) }
