@import "stet/look";

/* Indigo, on the warm grays of undyed linen. */
@palette { color: #33478c; gray: warm }

:root { --font-heading: "Iowan Old Style", "Palatino Linotype", Palatino, Georgia, "Liberation Serif", serif }

.me { display: flex; align-items: center; gap: .5rem; color: inherit; text-decoration: none }
.me > .wide-only { max-width: clamp(3rem, 100vw - 48rem, 14rem); overflow: hidden; text-overflow: ellipsis; white-space: nowrap }

/* These can hold a name or a title, which may have no spaces. */
p, label, small, .back { overflow-wrap: anywhere }

/* A table's column is as wide as its longest cell, so a long name wraps. */
.name-cell { display: block; width: max-content; max-width: min(14rem, 38vw); white-space: normal; overflow-wrap: anywhere }

.address { display: block; color: var(--muted-foreground); font-weight: 400 }

.refusal { max-width: 34rem; margin: 4rem auto; padding-inline: 1rem; text-align: center }
.short-form { max-width: 28rem }

.sign-in { width: 100%; max-width: 24rem; margin-inline: auto }
.signed-out { visibility: hidden }
.sign-in-again { width: 26rem; border: 0; background: none; box-shadow: none }
.sign-in-again[open] { display: grid; gap: 1rem }
.sign-in-again > .row { order: -1 }
.sign-in-again::backdrop { background: var(--background) }
.back { display: flex; align-items: center; gap: .375rem; width: fit-content; color: var(--muted-foreground); text-decoration: none }
.back:hover { color: var(--foreground) }
.back { margin-bottom: .75rem }
.with-badge { display: flex; flex-wrap: wrap; align-items: center; gap: .25rem .75rem; overflow-wrap: anywhere }
a.badge { text-decoration: none }
.badge.gold svg { fill: currentColor }
.badge { font-family: var(--font-sans); letter-spacing: 0 }

/* A grid needs all of a phone's width. */
@media (max-width: 40rem) {
  .full-bleed { margin-inline: -1rem; padding-inline: .5rem; border-inline: 0; border-radius: 0 }
}

/* Hint and Hand in are at the foot of the window, so on a loom's screen, notices go at the top. */
.has-loom .toasts { --toasts-inset: .5rem 1rem auto auto }
.has-loom ~ #notices { top: 4rem; bottom: auto }

/* Yarn keeps its color in the dark, so that a cloth always looks like itself. */
:root { --undyed: #f3ead6 }
.dye-indigo { --dye: #2f4185 }
.dye-woad { --dye: #35769a }
.dye-moss { --dye: #55703a }
.dye-walnut { --dye: #74502f }
.dye-madder { --dye: #963d38 }
.dye-logwood { --dye: #613f79 }

/* Squared paper. Whatever holds a grid sets --cell, the side of one square. */
.squares { display: grid; grid-template-columns: repeat(var(--across), var(--cell)); grid-auto-rows: var(--cell); width: max-content; outline: 1px solid var(--input); outline-offset: 0; user-select: none; print-color-adjust: exact }

/* The scroll margin keeps a focused square clear of the bars that stay in view. */
.squares > button { display: block; width: 100%; height: 100%; min-width: 0; min-height: 0; padding: 0; border-radius: 0; cursor: pointer; touch-action: manipulation; scroll-margin-block: 5.5rem }
.squares > button:focus-visible, .squares > button:hover { z-index: 2; outline: 2px solid var(--foreground); outline-offset: -1px }
.square { position: relative; display: grid; place-items: center; width: 100%; height: 100%; background: var(--card); box-shadow: inset 0 0 0 .5px color-mix(in oklab, var(--input) 55%, transparent); font-size: calc(var(--cell) * .46); font-weight: 600; line-height: 1 }

/* A crossing is shaded along whichever thread is on top. */
.cloth > .square, .cloth > button > .square { background: linear-gradient(#0000000f, transparent 25% 75%, #0000001a) var(--undyed); box-shadow: inset 0 0 0 .5px #0002 }
.squares.cloth .square.on { background: linear-gradient(90deg, #0004, #ffffff14 35% 55%, #0005) var(--dye) }

/* Each shaft has a color, which is far round the wheel from its neighbors'. */
.square, .cord { --shaft-color: oklch(52% .115 calc(var(--shaft) * 137.5 + 195)) }
.squares:not(.cloth) .square.on { background: var(--shaft-color); color: white }

/* A high-contrast theme would take away the backgrounds, which are all that a grid shows. It also
   gives each button a border, so the focus needs more than a thin line. */
@media (forced-colors: active) {
  .squares, .on-cloth { forced-color-adjust: none }
  .squares > button:focus-visible, .squares > button:hover { outline: 3px solid Highlight; box-shadow: 0 0 0 4px Canvas }
}

.ruler { display: grid; grid-auto-flow: column; grid-auto-columns: var(--cell); place-items: center; color: var(--muted-foreground); font-size: min(.72rem, var(--cell) * .5); font-variant-numeric: tabular-nums; line-height: 1.7 }
.ruler.vertical { grid-auto-flow: row; grid-auto-columns: 1.1rem; grid-auto-rows: var(--cell); align-content: start; justify-items: end; padding-inline-end: .3rem; line-height: 1 }
.ruler .current { color: var(--foreground); font-weight: 800 }
