// The form in which the crew say how the open card went.
import calls { Seen }
import ../../src/field { NoteText, Outcome }
import ./field_visit
import ./unsaved_trouble

const card_has_changed =
  "That wasn't saved, because this has changed since you opened it. Please check it and try again."

// A press may have been meant for whatever was here before this card. So the buttons wait, and if
// that was another card, the first press is stopped too.
pub view ResultForm(number: Int) {
  var stop_count = 0
  var began_too_soon = false
  live is_waiting = field_visit.is_too_new(number)

  fn record(outcome: Outcome, note: NoteText) {
    if not field_visit.confirm_card(number) {
      @stop_count += 1
      fail calls.invalid(card_has_changed)
    }

    // allow(unchecked-edit): field_visit has stopped a press that was meant for another card.
    recorded = await Server.field.record(Seen.of(number), outcome, note, :field)
    if recorded is :handed_over(to) { unsaved_trouble.add(number, to, note) }
    field_visit.accept_shown_card()
  }

  <form class="card field-form" on.submit={await record(form)}>
    <h2>"How did card {number} go?"</h2>
    <div>
      <label>
        "Notes"
        <textarea
          name="note"
          key={number}
          rows="2"
          placeholder="What the pilot felt, and what the crew saw"
        ></textarea>
      </label>
    </div>
    // With new buttons after a stop, the page drops the rest of a double press.
    <div
      class="results"
      key={@stop_count}
      on.pointerdown={@began_too_soon = @is_waiting}
      // A key's click has no count, and isn't the end of that press.
      on.click={if @began_too_soon and event.click_count > 0 { event.prevent_default() }}
    >
      <div class="pair outcomes">
        <button disabled={@is_waiting} name="outcome" value="clean" class="is-clean">
          "Clean"
        </button>
        <button disabled={@is_waiting} name="outcome" value="troubled" class="is-troubled">
          "Troubled"
        </button>
      </div>
      <small class="muted">
        "Clean means that all three figures were reached, and nothing went wrong."
      </small>
      <button disabled={@is_waiting} name="outcome" value="scrubbed">"Scrub it, not flown"</button>
    </div>
  </form>
}
