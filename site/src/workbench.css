.workbench { padding-bottom: 0 }
.tools { --gap: 0px }
.stepper span { min-width: 4rem; font-weight: 600; text-align: center }

.hint { flex-basis: 100% }
.result { padding-block: .75rem; border-top: 1px solid var(--border); background: var(--card) }

/* The outcome stays in view while a tall chart scrolls. A phone has its nav there instead. */
@media (min-width: 48rem) {
  .result { position: sticky; z-index: 3; bottom: 0 }
}
