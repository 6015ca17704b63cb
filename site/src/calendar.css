.calendar { display: grid; grid-template-columns: repeat(7, minmax(0, 1fr)); gap: 2px }
button { min-width: 0; padding: 0; border-radius: 0; text-align: center }
button:disabled { cursor: default; opacity: 1 }
button:enabled:hover { box-shadow: inset 0 0 0 1px var(--foreground) }
button[aria-pressed=true] { background: color-mix(in srgb, var(--foreground) 13%, var(--card)) }
button[aria-pressed=true] span { text-decoration: line-through }

.weekday { height: 2rem; color: var(--muted-foreground); font-size: .7rem; letter-spacing: .06em; text-transform: uppercase }
.day { display: grid; gap: 0; align-content: start; justify-content: center; height: 2.9rem; padding-top: .3rem; border-top: 1px solid var(--border); font: 1.05rem / 1.2 var(--font-heading) }
.day small { color: var(--primary-text); font-size: .8rem; font-weight: 700; white-space: nowrap }
.day[aria-current] { box-shadow: inset 0 0 0 2px var(--primary-text) }
.past span { opacity: .5 }
