// Tells the crew that their Troubled wasn't saved. That stays on every screen until it's dismissed,
// so that they can put the note on the right card.
import icons { Icon }

data Unsaved { key id: Int, card: Int, handed_to: Int, note: Text }

var unsaved: List<Unsaved> = []

pub fn add(card: Int, handed_to: Int, note: Str) {
  @unsaved.push(Unsaved { id: (@unsaved.last()?.id else 0) + 1, card, handed_to, note })
}

pub view UnsavedTroubles() {
  for press in @unsaved { <UnsavedTrouble press={press}/> }
}

view UnsavedTrouble(press: Unsaved) {
  // On a phone, they may have scrolled down to the buttons.
  task come_into_view { Window.scroll_to("unsaved-{press.id}") }

  <div id="unsaved-{press.id}" class="alert danger unsaved-trouble" role="alert">
    <Icon name={icons.octagon_x}/>
    <div class="stack">
      <p>
        <strong>"Nothing was saved. "</strong>
        "Card {press.card} was handed over, and card {press.handed_to} now has that flight."
      </p>
      if not press.note.is_blank() { <p class="typed">"You typed: “{press.note}”"</p> }
      <div class="row">
        <a class="button small" href="/log/{press.handed_to}">"Go to card {press.handed_to}"</a>
        <button class="small" on.click={@unsaved.retain(other => other.id != press.id)}>
          "Dismiss"
        </button>
      </div>
    </div>
  </div>
}
