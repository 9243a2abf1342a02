@import "stet/look";

@palette { color: #1d5f9e }

.aircraft { width: 100%; height: auto; border-radius: var(--radius) }

/* Doubt is hatched, so that it can be told from proof without color. */
.mark-proven { background: color-mix(in srgb, #22b573 42%, var(--card)); color: var(--foreground) }
.mark-in_doubt {
  background: repeating-linear-gradient(135deg, #f5a80066 0 5px, #f5a8002e 5px 10px) var(--card);
  color: var(--foreground);
}
.mark-start { background: color-mix(in srgb, var(--primary) 22%, var(--card)) }
.mark-unproven { background: var(--muted); color: var(--muted-foreground) }

.halves, .main-and-side { display: grid; grid-template-columns: minmax(0, 1fr); gap: 1.25rem; align-items: start }

@media (width >= 56rem) {
  .halves { grid-template-columns: repeat(2, minmax(0, 1fr)) }
  .main-and-side { grid-template-columns: minmax(0, 3fr) minmax(0, 2fr) }
}

/* The buttons of the forms at the field are pressed with cold fingers. */
.field-form { max-width: none }
.field-form .pair { display: grid; grid-template-columns: 1fr 1fr; gap: 0.75rem }
.field-form > button { width: 100%; min-height: 3rem }

/* The top bar drops its longest words when it's short of room. */
@media (width < 70rem) { .account-name { display: none } }
@media (40rem <= width < 60rem) { .brand > span { display: none } }

.thirds { display: grid; grid-template-columns: minmax(0, 1fr); gap: 1rem }
@media (width >= 64rem) { .thirds { grid-template-columns: repeat(3, minmax(0, 1fr)) } }

.thirds > .card { align-content: start; overflow-wrap: anywhere }
.alert, hgroup { overflow-wrap: anywhere }
.part-badges { display: flex; flex-wrap: wrap; gap: 0.3rem }
.part-badges .badge { height: auto; max-width: 100%; white-space: normal }
.list > .person > div:first-child { flex: 1 1 16rem }
.account-name { max-width: 9rem; overflow: hidden; text-overflow: ellipsis; white-space: nowrap }
.account { flex-wrap: nowrap; color: inherit; text-decoration: none }
.refusal { max-width: 36rem; margin: 3rem auto; padding-inline: 1rem }

.sign-in { width: 100%; max-width: 24rem; margin-inline: auto }
.signed-out { visibility: hidden }
.sign-in-again { width: 26rem; border: 0; background: none; box-shadow: none }
.sign-in-again[open] { display: grid; gap: 1rem }
.sign-in-again > .row { order: -1 }
.sign-in-again::backdrop { background: var(--background) }
fieldset[name=code] { display: contents }
