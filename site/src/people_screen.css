.people { display: grid; grid-template-columns: minmax(0, 1fr) 21rem; align-items: start; gap: 2.5rem }
li { align-items: center; column-gap: .75rem }

@media (max-width: 56rem) {
  .people { grid-template-columns: minmax(0, 1fr) }
}
