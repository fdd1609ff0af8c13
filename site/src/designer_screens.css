form { max-width: none }
.designer { display: grid; grid-template-columns: minmax(0, 1fr) 21rem; align-items: start; gap: 1.5rem }
.preview { height: 11rem; overflow: hidden; border-radius: var(--radius) }
.fixed-grid { --cell: 1.25rem }
.alert { max-width: none }
.facts { display: grid }
.terms { display: grid; grid-template-columns: repeat(3, minmax(0, 1fr)); gap: .75rem }
footer { display: flex; flex-wrap: wrap; gap: .5rem }

@media (max-width: 56rem) {
  .designer { grid-template-columns: minmax(0, 1fr) }
}
