.load { display: grid; grid-template-columns: minmax(0, 1fr) minmax(0, 1.2fr) 7rem; gap: .4rem 1rem; align-items: center }
.load > :global(.meter) { align-self: center }
.load b { font: 1.15rem var(--font-heading); text-align: end }

@media (width < 40rem) {
  .load { grid-template-columns: minmax(0, 1fr) auto }
  .load > :global(.meter) { grid-area: 2 / span 2 }
}
