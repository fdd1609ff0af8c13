.lesson { display: grid; grid-template-columns: 20rem minmax(0, 1fr); align-items: start; gap: 2rem }
ol { padding-inline-start: 1.5rem; list-style: decimal }
li::marker { color: var(--primary-text); font-weight: 700 }
li h2 { margin: 0 0 .125rem; font-size: 1rem }
li p { color: var(--muted-foreground) }

@media (max-width: 56rem) {
  .lesson { grid-template-columns: minmax(0, 1fr) }
}
