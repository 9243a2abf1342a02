.plot { overflow-x: auto; border-radius: var(--radius) }
.sky { display: grid; gap: 3px; min-width: min-content; padding-top: 0.6rem; background: linear-gradient(#2f8fe047, #2f8fe014) }

.level { display: grid; grid-template-columns: 3rem; grid-auto-flow: column; grid-auto-columns: minmax(2.1rem, 1fr); gap: 3px; padding-inline-end: 0.5rem; font-size: 0.8rem }
.tick { align-self: center; padding-inline-end: 0.3rem; text-align: end; white-space: nowrap }
.ground { margin-top: 3px; padding-block: 0.4rem; background: #34404c; color: #fff; line-height: 1.2; text-align: center }

.cell { display: flex; flex-wrap: wrap; align-items: center; place-content: center; gap: 0 0.35rem; min-height: 2.6rem; border-radius: 4px; font-size: clamp(0.72rem, 2vw, 0.95rem) }
.cell.mark-unproven { background: color-mix(in srgb, var(--card) 55%, transparent) }
.cell s { text-decoration-color: #b4231880; padding-inline: 0.25rem; border-radius: 3px }

@media (width >= 64rem) {
  .cell :is(b, s)::after { content: " m/s"; font-size: 0.75rem; font-weight: 400 }
}

.has-trouble { box-shadow: inset 0 0 0 2px var(--destructive) }
.is-next { outline: 2px solid var(--primary-text) }
.trouble-icon { color: var(--destructive) }
.next-icon { color: var(--primary-text) }

.legend { gap: 0.4rem 1.1rem; font-size: 0.85rem }
.legend span { display: flex; align-items: center; gap: 0.4rem }
.legend i { width: 1.2rem; height: 0.9rem; border: 1px solid var(--border); border-radius: 3px }
