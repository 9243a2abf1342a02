.test-card { padding: 0; overflow: hidden; border-top: 5px solid var(--border) }
.is-open { border-top-color: var(--primary) }
.top { display: flex; align-items: center; justify-content: space-between; gap: 1rem; padding: 1rem 1.25rem }
.top, h2 { margin: 0 }

/* A second line fits in the padding, so that it doesn't push Clean and Troubled down a phone. */
.title { display: grid; margin-block: -0.5rem }
.title > * { line-height: 1.2 }

.stamp { padding: 0.1rem 0.6rem; border: 2px solid; border-radius: 4px; letter-spacing: 0.1em; text-transform: uppercase; rotate: -3deg }

dl, dd { margin: 0 }
dt { display: flex; align-items: center; gap: 0.35rem; font-size: 0.85rem; color: var(--muted-foreground) }

.figures { display: grid; grid-template-columns: repeat(3, 1fr); gap: 0; border-block: 1px dashed var(--border) }
.figures > div { display: block; padding: 1.25rem clamp(0.6rem, 3vw, 1.25rem) }
.figure { font-size: clamp(1.6rem, 7vw, 3rem); font-weight: 700; line-height: 1.2 }
.figure small { display: inline; font-size: 0.95rem; font-weight: 500 }
.is-new { background: color-mix(in srgb, var(--primary) 11%, transparent) }
.step-up { font-size: 0.85rem; font-weight: 600; color: var(--primary-text) }
.is-withdrawn .figure, .is-scrubbed .figure { color: var(--muted-foreground); text-decoration: line-through }

.facts { display: grid; grid-template-columns: 1fr 1fr; gap: 0.9rem; padding: 1.25rem; overflow-wrap: anywhere }
.facts > div { display: grid; grid-template-columns: 1fr; gap: 0.15rem; align-content: start }
.parts { grid-column: 1 / -1 }

@media (width < 40rem) {
  .top { padding-block: 0.6rem }
  .figures > div, .facts { padding-block: 0.7rem }
  .facts { row-gap: 0.55rem }
}
