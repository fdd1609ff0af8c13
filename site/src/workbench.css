.workbench { padding-bottom: 0 }
.tools { --gap: 0px }
.stepper span { min-width: 4rem; font-weight: 600; text-align: center }


/* If this changed its height, the page could scroll under a pointer that's ticking squares. */
.message { display: grid; flex: 1 1 20rem; align-items: center; min-height: 4.5rem }
.hint { max-width: none; padding-block: .5rem }
.result { padding-block: .375rem; border-top: 1px solid var(--border); background: var(--card) }

/* The outcome stays in view while a tall chart scrolls. A phone has its nav there instead. */
@media (min-width: 48rem) {
  .result { position: sticky; z-index: 3; bottom: 0; box-shadow: 0 -10px 10px -10px #0004 }
  .message { min-height: 3.75rem }
}

/* In a sitting, the time and attempts left stay in view on a phone too, upright or on its side. */
.sitting .message { flex-basis: 8rem; min-height: 3rem }
.sitting :global(.squares > button) { scroll-margin-bottom: 8rem }
@media (max-width: 48rem), (max-height: 32rem) {
  .sitting { padding-bottom: 4rem }
  .sitting .result { position: fixed; z-index: 3; inset: auto 0 0; padding-inline: 1rem }
}
@media (max-width: 48rem) {
  .sitting .result { bottom: calc(3.5rem + env(safe-area-inset-bottom)) }
}
