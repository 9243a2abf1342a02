// Whether a press of Clean, Troubled or Scrub counts. It may have been meant for whatever was on
// the screen before this card, so there are two checks, in this order.
// 1. The wait. For three seconds after a card appears, a press does nothing.
// 2. The stop. If the card took the place of another, the first press after the wait is refused.
// If this screen hasn't heard of the new card yet, it's for field.record to turn the press away.
import calls
import tab
import ./field_visit

const wait_time = 3s

const stop_message =
  "That wasn't saved, because this has changed since you opened it. Please check it and try again."

type Showing = no_card | card(Int)

// For the wait: what was there as the visit began, or has had time to be noticed since.
var noticed: Showing? = none

// For the stop: the card that the crew take to be open. While it's none, that's the next to show.
var expected_card: Int? = none
var stop_count = 0

fn is_waiting(card: Int) -> Bool { @noticed is some(showing) and showing != :card(card) }

fn is_unexpected(card: Int) -> Bool { @expected_card is some(expected) and expected != card }

// Fails if this press is the one to be stopped. The crew then know of the card, so the next isn't.
pub fn stop_if_unexpected(card: Int) {
  must_stop = is_unexpected(card)
  @expected_card = card
  if must_stop {
    @stop_count += 1
    fail calls.invalid(stop_message)
  }
}

// The card that's shown with the answer to their own save is no surprise.
pub fn expect_shown_card() { @expected_card = none }

// On a new visit, the card that's already there has no wait and no stop.
pub fn forget_cards() {
  @noticed = none
  @expected_card = none
}

// The field screen draws this, with the number of the card that it shows as open. Nothing is seen
// on a phone that's put away.
pub view FollowCard(open: Int?) {
  task time_the_wait {
    run while tab.visible
    restart on open, field_visit.number

    if open is some(card) and is_waiting(card) { await sleep(wait_time) }
    @noticed = if open is some(card) { :card(card) } else { :no_card }
  }

  // A card that follows the form is expected, but not one that follows another card.
  task expect_first_card {
    run while tab.visible
    restart on open, @expected_card

    if open is none or @expected_card is none { @expected_card = open }
  }
}

// These send their form, with an `outcome`, unless the press began during the wait.
pub view ResultButtons(card: Int) {
  live is_disabled = is_waiting(card)
  var began_in_wait = false

  // With new buttons after a stop, the page drops the rest of a double press.
  <div
    class="results"
    key={@stop_count}
    on.pointerdown={@began_in_wait = @is_disabled}
    // A key's click has no count, and isn't the end of that press.
    on.click={if @began_in_wait and event.click_count > 0 { event.prevent_default() }}
  >
    <div class="pair outcomes">
      <button disabled={@is_disabled} name="outcome" value="clean" class="is-clean">"Clean"</button>
      <button disabled={@is_disabled} name="outcome" value="troubled" class="is-troubled">
        "Troubled"
      </button>
    </div>
    <small class="muted">
      "Clean means that all three figures were reached, and nothing went wrong."
    </small>
    <button disabled={@is_disabled} name="outcome" value="scrubbed">"Scrub it, not flown"</button>
  </div>
}
