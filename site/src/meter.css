.meter { display: flex; min-width: 7rem; height: .8rem; border: 1px solid var(--foreground); background: var(--card); print-color-adjust: exact }
.worked { background: var(--foreground) }
.booked { background: var(--primary-text) }
.asked { background: repeating-linear-gradient(135deg, var(--primary-text) 0 1.5px, transparent 1.5px 4px) }

.meter-key { display: flex; flex-wrap: wrap; gap: .25rem 1.5rem; margin: 0 }
dt { display: flex; gap: .35rem; align-items: center; color: var(--muted-foreground); font-size: .85rem }
dd { margin: 0; font: 1.15rem var(--font-heading) }
i { width: .7rem; height: .7rem; border: 1px solid var(--foreground) }
