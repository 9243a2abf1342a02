// The form that gives the open card's flight to another pilot.
import calls { Seen }
import ../../src/field
import ../../src/pilots { ListedPilot }
import ./pilot_picker { PilotPicker }
import ./presses

// Draw this with the card's number as its key, so that a choice isn't carried to the next card.
pub view HandOverForm(number: Int, others: [ListedPilot]) {
  var pilot_id = ""

  <form
    class="card field-form"
    on.submit={
      // allow(unchecked-edit): if the card changes, this starts over with nobody chosen.
      _ = await Server.field.hand_over(Seen.of(number), form)
      presses.expect_shown_card()

      // On a phone, this form is far below the new card.
      Window.scroll_to("field-top")
    }
  >
    <PilotPicker
      label="Another pilot"
      pilots={others}
      chosen_id={@pilot_id}
      on.choose={@pilot_id = value}
    />
    <button>"Hand over"</button>
  </form>
}
