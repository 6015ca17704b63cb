.masthead { display: grid; gap: .4rem; text-align: center }
.masthead h1 { font-size: clamp(1.9rem, 6vw, 3rem) }

.finder { display: flex; flex-wrap: wrap; gap: .75rem; align-items: end; justify-content: center }
.finder > :first-child { flex: 0 1 24rem }
.summary { max-width: none; padding-block: .6rem; border-top: 3px double var(--foreground); border-bottom: 1px solid var(--foreground); font: italic 1rem var(--font-heading); text-align: center }

.directory { columns: 19rem; column-gap: 3rem; column-rule: 1px solid var(--border); font-family: var(--font-heading) }
section { padding-bottom: 1.25rem; break-inside: avoid }
h2 { margin-bottom: .6rem; padding-bottom: .2rem; border-bottom: 1px solid currentColor; color: var(--primary-text); font-size: 1.2rem; font-variant: small-caps; letter-spacing: .05em }
ol { margin: 0; padding: 0; list-style: none }
li { padding-bottom: .8rem; break-inside: avoid }
li p { padding-inline-start: 1rem; font-size: 1.02rem; line-height: 1.35 }
i, sup { color: var(--muted-foreground); font-weight: 400 }
i { white-space: nowrap }
sup { line-height: 0 }

.appeal { min-height: 1.75rem; margin-bottom: .5rem; font: italic 1.1rem var(--font-heading) }
.line { display: flex; gap: .4rem; align-items: baseline }
.line h3 { min-width: 0; font-size: 1.1rem; font-weight: 700 }
.line button { min-height: 1.75rem; font: italic 1.1rem var(--font-heading) }
.leader { flex: 1; min-width: 1rem; border-bottom: 2px dotted var(--input) }
.leader:last-child { display: none }

@media print { .finder, .appeal, .line button, .leader { display: none } }
