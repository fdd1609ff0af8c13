.side { display: flex; align-items: center; gap: .5rem }
.side select { width: 4.5rem }
.buttons { --gap: 0px }

.ruled { --cell: clamp(1.25rem, round(down, (100cqw - 1.5rem) / var(--threads), 1px), 2.25rem); display: grid; grid-template-columns: auto auto }
.top { grid-column: 2 }
