/* The squares grow to fill the window. Where they'd be too small, the pattern goes above the loom.
   They only go under 1.5rem for height to keep the threading's first four shafts in view. */
.sheets { --fit: calc((100cqw - 6rem) / (2 * var(--threads) + var(--shafts))); --room: calc(100svh - 27rem); --fit-height: max(min(1.5rem, var(--room) / (var(--rows) + 4)), var(--room) / (var(--rows) + var(--shafts))); --cell: clamp(1rem, round(down, min(var(--fit), var(--fit-height)), 1px), 2.25rem); --gutter: .625rem; display: flex; align-items: start; gap: 1rem 2rem }
@container (max-width: 46rem) {
  .sheets { --fit: calc((100cqw - 2.25rem) / (var(--threads) + var(--shafts))); --fit-height: max(1.5rem, var(--room) / (var(--rows) + var(--shafts))); flex-direction: column }
}

.target, .loom { display: grid; grid-template-columns: auto auto auto }
h3 { grid-area: 1 / 2; width: 0; margin: 0; font-size: .875rem; white-space: nowrap }
h3 small { display: inline; margin-inline-start: .125rem; color: var(--muted-foreground); font-weight: 400 }
.over-cloth { grid-area: 2 / 2 }
.by-cloth { grid-area: 3 / 1 }
.on-cloth { grid-area: 3 / 2; position: relative }
.over-lifts { grid-area: 1 / 3 }
.above-lifts { grid-area: 2 / 3 }
.on-lifts { grid-area: 3 / 3 }
.by-threading { grid-area: 4 / 1 }
.on-threading { grid-area: 4 / 2 }
.under-threading { grid-area: 5 / 2; margin-top: .375rem }
.over-lifts, .above-lifts, .on-lifts { margin-inline-start: var(--gutter) }
.by-threading, .on-threading { margin-top: var(--gutter) }

.cords { grid-area: 4 / 3; position: relative }
.cord { --reach: calc(var(--gutter) + (var(--shaft) + .5) * var(--cell) + 1px); position: absolute; width: var(--reach); height: var(--reach); border: solid var(--shaft-color); border-width: 0 2px 2px 0; border-end-end-radius: calc(var(--cell) / 2) }
.cord.idle { border-style: dotted; opacity: .45 }

.band { position: absolute; inset: 0; outline: 3px solid #f5a800; outline-offset: -1px; pointer-events: none }
.band.thread { left: calc(var(--at) * var(--cell)); width: var(--cell) }
.band.across { top: calc(var(--at) * var(--cell)); height: var(--cell) }
.band.loose { outline: 0; background: linear-gradient(var(--dye) 0 0) center / 2px 100% no-repeat, var(--secondary) }

/* A mark is a cross as well as a color, and has a ring that sets it off from any dye. */
.mark { position: absolute; z-index: 1; top: calc((var(--row) + .19) * var(--cell)); left: calc((var(--thread) + .19) * var(--cell)); width: calc(var(--cell) * .62); height: calc(var(--cell) * .62); border-radius: 50%; background: linear-gradient(white 0 0) center / 62% 14% no-repeat, linear-gradient(white 0 0) center / 14% 62% no-repeat, #dc2f1e; box-shadow: 0 0 0 1.5px white; rotate: 45deg; print-color-adjust: exact }
