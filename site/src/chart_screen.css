.progress { display: grid; grid-template-columns: 1fr auto; gap: 0.6rem; align-items: center }
.progress > :is(ol, small) { grid-column: 1 / -1 }
.progress h2 { margin: 0 }
.best { font-size: 1.7rem; line-height: 1 }

.rungs { display: flex; flex-wrap: wrap; gap: 3px; margin: 0; padding: 0; list-style: none }
.rungs li { flex: 1; margin: 0; padding: 0.4rem 0.2rem; border-radius: 4px; font-size: 0.75rem; font-weight: 600; text-align: center; white-space: nowrap }

.outlook .stack { --gap: 0.5rem }
