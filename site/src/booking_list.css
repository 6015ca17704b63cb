.bookings { margin: 0; padding: 0; list-style: none; container-type: inline-size }
.booking { display: grid; grid-template-columns: 3rem minmax(0, 1fr) auto; gap: .5rem 1rem; align-items: start; padding-block: 1rem }
.booking + .booking { border-top: 1px dotted var(--input) }

.leaf { display: grid; color: var(--muted-foreground); font-size: .7rem; letter-spacing: .1em; text-align: center; text-transform: uppercase }
.leaf b { color: var(--primary-text); font: 1.9rem / 1 var(--font-heading); letter-spacing: 0 }

.details { display: grid; gap: .2rem; overflow-wrap: anywhere }
.when { font-size: .9rem }
.prose { font-style: italic; white-space: pre-line }
.facts { display: flex; flex-wrap: wrap; gap: .1rem 1rem; align-items: center; color: var(--muted-foreground); font-size: .85rem }
.contact a { display: inline-flex; gap: .3rem; align-items: center }
.buttons { --gap: .5rem }
.buttons:empty { display: none }

.counts { color: var(--foreground); font-size: .95rem }
.asked { grid-column: 2 / -1; margin: 0; padding: 0 0 0 1rem; border-inline-start: 2px solid var(--border); list-style: none }
.asked:empty { display: none }
.asked li { display: flex; gap: .5rem 1rem; align-items: start; justify-content: space-between; padding-block: .35rem }

:is(.declined, .expired, .withdrawn, .dropped) :is(h3, p, .leaf b) { color: var(--muted-foreground) }

@container (width < 36rem) {
  .booking { grid-template-columns: 3rem minmax(0, 1fr) }
  .buttons { grid-column: 2 }
}
