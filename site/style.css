@import "stet/look";

@palette { color: #1d5f9e }

:root {
  --proven: light-dark(#17734a, #5fcf98);
  --doubt: light-dark(#9a5b00, #f0b552);
  --trouble: light-dark(#b42318, #ff8f85);
}

.halves, .main-and-side { display: grid; grid-template-columns: minmax(0, 1fr); gap: 1.25rem; align-items: start }

@media (width >= 56rem) {
  .halves { grid-template-columns: repeat(2, minmax(0, 1fr)) }
  .main-and-side { grid-template-columns: minmax(0, 3fr) minmax(0, 2fr) }
}

.thirds { display: grid; grid-template-columns: repeat(auto-fill, minmax(min(17rem, 100%), 1fr)); gap: 1rem }
.thirds > .card { align-content: start; overflow-wrap: anywhere }
.part-badges { display: flex; flex-wrap: wrap; gap: 0.3rem }
.account { color: inherit; text-decoration: none }
.refusal { max-width: 36rem; margin: 3rem auto; padding-inline: 1rem }

.sign-in { width: 100%; max-width: 24rem; margin-inline: auto }
.signed-out { visibility: hidden }
.sign-in-again { width: 26rem; border: 0; background: none; box-shadow: none }
.sign-in-again[open] { display: grid; gap: 1rem }
.sign-in-again > .row { order: -1 }
.sign-in-again::backdrop { background: var(--background) }
fieldset[name=code] { display: contents }
