.offers { display: grid; gap: 0.5rem }
.offers:not(:has(.offer)) { display: none }
.offer { display: grid; grid-template-columns: 1fr; gap: 0.1rem; padding: 0.7rem 1rem; border: 1px solid var(--border); border-radius: var(--radius); text-align: start }
.offer[aria-pressed=true] { border-color: var(--primary); box-shadow: 0 0 0 1px var(--primary); background: color-mix(in srgb, var(--primary) 7%, transparent) }
.for-pilot { font-size: 0.85rem; font-weight: 600; color: var(--primary-text) }
