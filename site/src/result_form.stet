// The form in which the crew say how the open card went.
import calls { Seen }
import ../../src/field { NoteText, Outcome }
import ./presses { ResultButtons }
import ./unsaved_trouble

pub view ResultForm(number: Int) {
  fn record(outcome: Outcome, note: NoteText) {
    presses.stop_if_unexpected(number)

    // allow(unchecked-edit): a press that was meant for another card has been stopped.
    recorded = await Server.field.record(Seen.of(number), outcome, note, :field)
    if recorded is :handed_over(to) { unsaved_trouble.add(number, to, note) }
    presses.expect_shown_card()
  }

  // allow(unchecked-edit): the notes start blank, and replace nothing.
  <form class="card field-form" on.submit={await record(form)}>
    <h2>"How did card {number} go?"</h2>
    <div>
      <label>
        "Notes"
        <textarea
          name="note"
          key={number}
          rows="2"
          placeholder="What the pilot felt, and what the crew saw"
        ></textarea>
      </label>
    </div>
    <ResultButtons card={number}/>
  </form>
}
