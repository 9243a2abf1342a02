/* Two rails, a rung under each step, and the ground. */
.thirds > .card { display: flex; flex-direction: column }
.ladder { margin: auto 0 0; padding: 0 0.6rem; border-bottom: 6px solid #34404c; list-style: none }
.ladder li { display: flex; align-items: center; justify-content: space-between; gap: 0.75rem; margin: 0; padding: 0.7rem 0.9rem; border: solid color-mix(in srgb, var(--primary) 40%, var(--card)); border-width: 0 5px 3px }
.ladder li:last-child { border-bottom: 0 }
.ladder li > div { display: grid; flex: none }
.ladder :global(.part-badges) { justify-content: end; min-width: 0 }
.amount { font-size: 1.2rem }
