.left { display: grid; grid-template-columns: auto 1fr; align-items: center; column-gap: .75rem }
.left :global(svg) { grid-row: span 2; width: 1.75rem; height: 1.75rem; color: var(--primary-text) }
.left strong { font-size: 1rem; font-variant-numeric: tabular-nums }

@media (max-width: 30rem) {
  .loose-count { max-width: 4rem; line-height: 1.1; text-align: end }
}
