article { display: grid; gap: .35rem; justify-items: start; padding-block: 1rem }
article + article { border-top: 1px dotted var(--input) }
.when { color: var(--muted-foreground); font-size: .9rem }
ol { justify-self: stretch; margin: .2rem 0; padding: 0 0 0 1rem; border-inline-start: 2px solid var(--border); list-style: none }
ol:empty { display: none }
li { display: flex; gap: .75rem; align-items: baseline; padding-block: .2rem }
li button { margin-inline-start: auto }
