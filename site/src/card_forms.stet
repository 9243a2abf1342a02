// The forms that the crew fill in: before a flight, after it, and to change its pilot.
import calls { Seen }
import tab
import ../../share/ladders { Amount, Axis, Ladders, Point, point_by, Wind, wind_text }
import ../../src/field { NoteText, Offer, Outcome }
import ../../src/pilots { Choices, ListedPilot }
import ./field_visit
import ./layout { Field }
import ./unsaved_trouble

const reading_lasts = 10m

const card_has_changed =
  "That wasn't saved, because this has changed since you opened it. Please check it and try again."

// It takes both clocks to tell a reading's age. The monotonic one may stop while a phone sleeps,
// and the other can be set back.
data Typed { at: Moment, monotonic: MonotonicTime }

fn Typed.time_left(self) -> Duration {
  reading_lasts - max(Clock.now() - @at, Clock.monotonic() - @monotonic)
}

pub view NewCardForm(choices: Choices, plan: Ladders) {
  // An old reading mustn't be used again, so this starts blank and is never stored.
  var wind: Wind? = none
  var typed: Typed? = none
  var expired_count = 0
  var picked: Point? = none
  var is_by_hand = false
  var hand_amounts = Map<Axis, Amount>()
  live pilot_id: Text = field_visit.chosen_pilot else choices.last else ""

  // Nobody takes the place of a pilot who's retired, so that the crew have to choose.
  live pilot = choices.pilots.first_where(listed => listed.id == @pilot_id)
  live has_expired = @expired_count > 0 and @typed is none
  live found = Server.field.offers(if @is_by_hand { none } else { @wind }, @pilot?.id else "")
  live offers = @found else []
  live hand_point = on_ladders(plan, @hand_amounts)
  live chosen = if @is_by_hand {
    @hand_point
  } else {
    (@offers.first_where(offer => offer.point == @picked) else @offers.first())?.point
  }

  fn expire_old_reading() {
    if @typed is some(last) and last.time_left() <= 0s {
      @wind = none
      @typed = none
      @expired_count += 1
    }
  }

  task watch_reading {
    restart on @typed, tab.visible

    loop {
      expire_old_reading()
      await sleep(1s)
    }
  }

  fn ask_for_card(pilot: Text) {
    (some(reading), some(last)) =
      (@wind, @typed) else fail calls.invalid("Enter a wind from 0 to 40 m/s.")

    point = @chosen else fail calls.invalid("There's no flight to issue a card for.")

    // With no signal, the page goes on trying, but mustn't once the reading is old.
    _ = await calls.with_timeout(last.time_left(), () => {
      await Server.field.issue(point, reading, pilot)
    })
  }

  <form
    class="card"
    on.submit={
      // A phone that has just woken may take a press before the task has run.
      expire_old_reading()
      // allow(unchecked-edit): this adds a card, and the last pilot is only a suggestion.
      if not @has_expired { await ask_for_card(form) }
    }
  >
    <h2>"Next flight"</h2>
    <div class="pair">
      // The key blanks even text that isn't a number.
      <Field
        key={@expired_count}
        label="Wind now, m/s"
        inputmode="decimal"
        autocomplete="off"
        data-never-store=""
        value={edit @wind}
        on.input={@typed = Typed { at: Clock.now(), monotonic: Clock.monotonic() }}
        required
      />
      <PilotPicker
        label="Pilot"
        pilots={choices.pilots}
        chosen={@pilot_id}
        on.choose={field_visit.choose_pilot(value)}
      />
    </div>
    if @has_expired {
      <p class="alert warning" role="status">"That reading is too old. Read the wind again."</p>
    } else if @wind is none {
      <p class="empty">
        "Enter the wind, gusts included, to see what can be flown. "
        "Use a number from 0 to 40 with one decimal place at most."
      </p>
    } else if @pilot is none {
      <p class="empty">"Choose a pilot, to see what they can fly."</p>
    } else if not @is_by_hand and @found is not none and @offers.is_empty() {
      <p class="alert warning">"Nothing can be flown in this wind. Wait for it to drop."</p>
    }
    <label>
      <input type="checkbox" role="switch" data-never-store="" checked={edit @is_by_hand}/>
      "Pick a flight by hand"
    </label>
    if @is_by_hand and @hand_point is some(point) {
      <StepPickers plan={plan} point={point} amounts={edit @hand_amounts}/>
    }
    <div class="offers">
      for i, offer in @offers key offer.point.text() {
        <button
          type="button"
          class="plain offer"
          aria-pressed={@chosen == offer.point}
          on.click={@picked = offer.point}
        >
          <OfferText offer={offer} is_first={i == 0}/>
        </button>
      }
    </div>
    if @is_by_hand and @chosen is some(point) and @wind is some(reading) and @pilot is some(flier) {
      <CheckedPick point={point} wind={reading} pilot={flier.id}/>
    } else {
      // This can be pressed with no wind, so that the form points to a reading that doesn't fit.
      <CardButton disabled={@wind is not none and (@chosen is none or @pilot is none)}/>
    }
  </form>
}

view CardButton(...button) {<button class="primary" ...>"Get the test card"</button>}

view StepPickers(plan: Ladders, point: Point, edit amounts: Map<Axis, Amount>) {
  <div class="picks">
    for axis in Axis.all {
      <label>
        {axis.title}
        <select data-never-store="" value={point.along(axis)} on.change={@amounts[axis] = value}>
          for step in plan.along(axis).steps key step.id {
            <option value={step.amount}>{axis.text(step.amount)}</option>
          }
        </select>
      </label>
    }
  </div>
}

// What the rules make of a flight that's picked by hand, and the button that asks for its card.
view CheckedPick(point: Point, wind: Wind, pilot: Str) {
  live verdict = Server.field.check(point, wind, pilot)

  <div class="verdict" role="status">
    match @verdict {
      some(:allowed(offer)) => <div class="offer"><OfferText offer={offer} is_first={false}/></div>
      some(:refused(reason)) => <p class="alert warning">{reason}</p>
      none => {}
    }
  </div>
  <CardButton disabled={@verdict is not some(:allowed(_))}/>
}

// A ladder is at its start until a step is picked, and again if an edit removes that step.
fn on_ladders(plan: Ladders, picked: Map<Axis, Amount>) -> Point? {
  point_by(axis => {
    ladder = plan.along(axis)
    if picked.get(axis) is some(amount) and ladder.has(amount) { return amount }
    ladder.steps.first()?.amount
  })
}

view OfferText(offer: Offer, is_first: Bool) {
  basis: Text = if offer.builds_on is some(number) { "card {number}" } else { "the starting level" }

  <span class="row">
    <strong>
      match offer.purpose {
        :retry(number) => "Fly card {number} again"
        :step(axis) => "One step {axis.further}"
        :repeat => "Nothing new"
      }
    </strong>
    if is_first { <span class="badge primary end">"Suggested"</span> }
  </span>
  <span class="point">{offer.point.text()}</span>
  if offer.new_for_pilot is some(axis) {
    <span class="for-pilot">"The {axis.name} is new for the pilot"</span>
  }
  <small class="muted">"Builds on {basis} · wind to {wind_text(offer.max_wind)}"</small>
}

// A press may have been meant for whatever was here before this card. So the buttons wait, and if
// that was another card, the first press is stopped too.
pub view ResultForm(number: Int) {
  var stop_count = 0
  var began_too_soon = false
  live is_waiting = field_visit.is_too_new(number)

  fn record(outcome: Outcome, note: NoteText) {
    if not field_visit.confirm_card(number) {
      @stop_count += 1
      fail calls.invalid(card_has_changed)
    }

    // allow(unchecked-edit): field_visit has stopped a press that was meant for another card.
    recorded = await Server.field.record(Seen.of(number), outcome, note, :field)
    if recorded is :handed_over(to) { unsaved_trouble.add(number, to, note) }
    field_visit.accept_shown_card()
  }

  <form class="card" on.submit={await record(form)}>
    <h2>"How did card {number} go?"</h2>
    <div>
      <label>
        "Notes"
        <textarea
          name="note"
          key={number}
          rows="2"
          placeholder="What the pilot felt, and what the crew saw"
        ></textarea>
      </label>
    </div>
    // With new buttons after a stop, the page drops the rest of a double press.
    <div
      class="results"
      key={@stop_count}
      on.pointerdown={@began_too_soon = @is_waiting}
      // A key's click has no count, and isn't the end of that press.
      on.click={if @began_too_soon and event.click_count > 0 { event.prevent_default() }}
    >
      <div class="pair outcomes">
        <button disabled={@is_waiting} name="outcome" value="clean" class="is-clean">
          "Clean"
        </button>
        <button disabled={@is_waiting} name="outcome" value="troubled" class="is-troubled">
          "Troubled"
        </button>
      </div>
      <small class="muted">
        "Clean means that all three figures were reached, and nothing went wrong."
      </small>
      <button disabled={@is_waiting} name="outcome" value="scrubbed">"Scrub it, not flown"</button>
    </div>
  </form>
}

// Draw this with the card's number as its key, so that a choice isn't carried to the next card.
pub view HandOverForm(number: Int, others: [ListedPilot]) {
  var pilot_id = ""

  <form
    class="card"
    on.submit={
      // allow(unchecked-edit): if the card changes, this starts over with nobody chosen.
      _ = await Server.field.hand_over(Seen.of(number), form)
      field_visit.accept_shown_card()

      // On a phone, this form is far below the new card.
      Window.scroll_to("field-top")
    }
  >
    <PilotPicker
      label="Another pilot"
      pilots={others}
      chosen={@pilot_id}
      on.choose={@pilot_id = value}
    />
    <button>"Hand over"</button>
  </form>
}

view PilotPicker(label: Str, pilots: [ListedPilot], chosen: Str, on.choose: Text) {
  live is_listed = pilots.any(listed => listed.id == chosen)

  <div>
    <label>
      {label}
      <select
        name="pilot"
        data-never-store=""
        value={if @is_listed { chosen } else { "" }}
        on.change={on.choose(value)}
        required
      >
        if not @is_listed { <option value="">"Choose a pilot"</option> }
        for listed in pilots { <option value={listed.id}>{listed.name}</option> }
      </select>
    </label>
  </div>
}
