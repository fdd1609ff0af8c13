.gallery { display: grid; grid-template-columns: repeat(auto-fill, minmax(min(14rem, 100%), 1fr)); gap: 1.25rem; padding: 0; list-style: none }

.pattern-card { position: relative; display: flex; flex-direction: column; overflow: hidden; border: 1px solid var(--border); border-radius: var(--radius); background: var(--card); transition: box-shadow .15s }
.pattern-card:hover { box-shadow: 0 6px 20px #0002 }
.pattern-card:has(a:focus-visible) { outline: 2px solid var(--ring); outline-offset: 2px }
.sample { height: 8.5rem }

.caption { display: grid; grid-template-columns: 1fr auto; align-items: start; gap: .125rem .5rem; padding: .75rem 1rem }
.caption small { grid-column: 1 / -1 }
.terms { --gap: .25rem .5rem; margin-top: .25rem }
.pass-count { grid-column: 1 / -1; margin: .25rem 0 0; font-size: .8125rem }
.caption h2 { margin: 0; font-size: 1.15rem; overflow-wrap: anywhere }
.caption a { color: inherit; text-decoration: none; outline: 0 }

/* The title's link covers the whole card. */
.caption a::after { content: ""; position: absolute; inset: 0 }

.standing { --gap: .375rem; padding: 0 1rem .875rem; font-size: .8125rem }
.own-progress { display: grid; gap: .375rem; font-weight: 600 }
.own-progress p { margin: 0 }
.own-progress progress { margin: 0; width: 100% }
