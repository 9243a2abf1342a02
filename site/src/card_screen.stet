// One card, with all that has happened to it.
import calls { Seen }
import locale
import widgets/dialog
import ../../src/field { NoteText }
import ../../src/flight_log
import ./keep_fresh { KeepFresh }
import ./layout { Shell }
import ./test_card { TestCard }

view CardScreen(number: Int) at "/log/{number}" in Shell {
  live story = await Server.flight_log.story(number)

  <title>"Card {number}"</title>
  if @story.card.status is :open { <KeepFresh/> }
  <hgroup><h1>"Card {number}"</h1><p>{@story.card.reason}</p></hgroup>
  <div class="main-and-side">
    <TestCard card={@story.card}/>
    <div class="stack">
      <ul class="list">
        for i, happened in @story.events key i {
          <li class="event" class.note={happened.is_note}>
            <div>
              <p>{happened.text}</p>
              <small>"{happened.person} · {locale.date_time(happened.at)}"</small>
            </div>
          </li>
        }
      </ul>
      if @story.card.status is :open {
        <a class="button primary" href="/field">"Record it at the field"</a>
      } else {
        <TroubleForm number={number}/>
      }
    </div>
  </div>
}

view TroubleForm(number: Int) {
  fn report(note: NoteText) -> Bool {
    detail = "The flight won't count, and cards past it will be held back. This can't be undone."
    if not await dialog.confirm(
      "Report trouble on card {number}?",
      detail: detail,
      accept: "Report it",
    ) {
      return false
    }

    // allow(unchecked-edit): the number comes from the address, so no refresh can change it.
    _ = await Server.field.record(Seen.of(number), :troubled, note, :own_page)
    true
  }

  <form class="card" on.submit={if await report(form) { form.reset() }}>
    <h2>"Found trouble since?"</h2>
    <div><label>"What went wrong" <textarea name="note" rows="2" required></textarea></label></div>
    <button>"Report trouble"</button>
  </form>
}
