.bolt { height: 9rem; overflow: hidden; border-radius: var(--radius) }

/* The cloth comes off the loom a few rows at a time. */
@media (prefers-reduced-motion: no-preference) {
  .bolt { animation: weave .9s steps(18) }
}
@keyframes weave { from { clip-path: inset(0 0 100%) } to { clip-path: inset(0) } }

footer { margin-bottom: 0 }
.graded { width: 64rem }
.graded h2 { outline: 0 }
