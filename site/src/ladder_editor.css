form { max-width: none }
.step { display: grid; grid-template-columns: 4rem 7.5rem 7.5rem 1fr auto; gap: 0.75rem; align-items: start }
.step > strong { padding-top: 2rem }
.caption { font-size: 0.8rem; font-weight: 500; color: var(--muted-foreground) }
label, .parts { display: grid; gap: 0.25rem }
.buttons { display: flex; padding-top: 1.7rem }

@media (width < 48rem) {
  .step { grid-template-columns: 1fr 1fr; padding-bottom: 0.75rem; border-bottom: 1px solid var(--border) }
  .step > strong, .parts, .buttons { grid-column: 1 / -1; padding-top: 0 }
  .buttons { justify-content: space-between }
}
