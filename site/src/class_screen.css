.after-a-pass { font-style: italic }
small.after-a-pass { display: block }

/* The frame scrolls in place of the table's own box, so that it can say so. */
.class-table { margin-inline: -.625rem; padding: 0 }
.class-table > :global(.content) { width: fit-content; min-width: 100% }
.pin-first { overflow: visible; margin-inline: 0 }

/* The words for an empty class stay within the window. */
.pin-first > :global(:not(table)) { max-width: calc(100cqw - 1.25rem) }
