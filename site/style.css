@import "stet/look";

/* Indigo, on the warm grays of undyed linen. */
@palette { color: #33478c; gray: warm }

:root { --font-heading: "Iowan Old Style", "Palatino Linotype", Palatino, Georgia, "Liberation Serif", serif }

.me { display: flex; align-items: center; gap: .5rem; color: inherit; text-decoration: none }
.short-form { max-width: 28rem }

.sign-in { width: 100%; max-width: 24rem; margin-inline: auto }
.signed-out { visibility: hidden }
.sign-in-again { width: 26rem; border: 0; background: none; box-shadow: none }
.sign-in-again[open] { display: grid; gap: 1rem }
.sign-in-again > .row { order: -1 }
.sign-in-again::backdrop { background: var(--background) }
fieldset[name=code] { display: contents }
.back { display: flex; align-items: center; gap: .375rem; width: fit-content; color: var(--muted-foreground); text-decoration: none }
.back:hover { color: var(--foreground) }
.back + header { margin-top: -.75rem }
.badge { font-family: var(--font-sans); letter-spacing: 0 }

/* Yarn keeps its color in the dark, so that a cloth always looks like itself. */
:root { --undyed: #f3ead6 }
.dye-indigo { --dye: #2f4185 }
.dye-woad { --dye: #35769a }
.dye-moss { --dye: #55703a }
.dye-walnut { --dye: #74502f }
.dye-madder { --dye: #963d38 }
.dye-logwood { --dye: #613f79 }
