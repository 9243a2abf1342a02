form { max-width: none }
.pair { display: grid; grid-template-columns: 1fr 1fr; gap: 0.75rem }
.picks { display: grid; grid-template-columns: repeat(3, minmax(0, 1fr)); gap: 0.75rem }

.offers { display: grid; gap: 0.5rem }
.offers:not(:has(.offer)) { display: none }
.offer { display: grid; grid-template-columns: 1fr; gap: 0.1rem; padding: 0.7rem 1rem; border: 1px solid var(--border); border-radius: var(--radius); text-align: start }
.offer[aria-pressed=true] { border-color: var(--primary); box-shadow: 0 0 0 1px var(--primary); background: color-mix(in srgb, var(--primary) 7%, transparent) }
.for-pilot { font-size: 0.85rem; font-weight: 600; color: var(--primary-text) }

.results { display: grid; gap: inherit }
.results button:disabled { pointer-events: none }

/* These are pressed with cold fingers. */
form > button, .results button { width: 100%; min-height: 3rem }
.outcomes button { min-height: 4rem; border: 0; font-size: 1.15rem; color: #fff }
.is-clean { background: #17734a }
.is-troubled { background: #b42318 }

@media (width < 40rem) { textarea { min-height: 3rem } }
