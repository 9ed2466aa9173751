.place { width: 34rem }
.pairs { display: grid; grid-template-columns: repeat(2, minmax(0, 1fr)); gap: 0.75rem }
.offers { min-height: 4.5rem; max-height: 15rem; overflow-y: auto }
footer { display: flex; justify-content: end; gap: 0.5rem }
