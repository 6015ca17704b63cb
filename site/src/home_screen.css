.ways-in { display: grid; grid-template-columns: repeat(auto-fit, minmax(15rem, 1fr)); gap: 1rem }
.card { display: grid; grid-template-rows: auto 1fr auto; gap: .75rem; justify-items: start }
