// The form in which the crew ask for the next flight's card.
import calls
import tab
import ../../share/ladders { Amount, Axis, Ladders, Point, Wind }
import ../../src/field
import ../../src/pilots { Choices }
import ./field_visit
import ./hand_pick { CheckedPick, on_ladders, StepPickers }
import ./layout { Field }
import ./offers { chosen_offer, OfferButtons }
import ./pieces { CardButton }
import ./pilot_picker { PilotPicker }

const reading_lasts = 10m

// It takes both clocks to tell a reading's age. The monotonic one may stop while a phone sleeps,
// and the other can be set back.
data Typed { at: Moment, monotonic: MonotonicTime }

fn Typed.time_left(self) -> Duration {
  reading_lasts - max(Clock.now() - @at, Clock.monotonic() - @monotonic)
}

pub view NewCardForm(choices: Choices, plan: Ladders) {
  // An old reading mustn't be used again, so this starts blank and is never stored.
  var wind: Wind? = none
  var typed: Typed? = none
  var expired_count = 0
  var pressed_offer: Point? = none
  var is_by_hand = false
  var hand_amounts = Map<Axis, Amount>()
  live pilot_id: Text = field_visit.chosen_pilot else choices.last else ""

  // Nobody takes the place of a pilot who's retired, so that the crew have to choose.
  live pilot = choices.pilots.first_where(listed => listed.id == @pilot_id)
  live has_expired = @expired_count > 0 and @typed is none
  live found = Server.field.offers(if @is_by_hand { none } else { @wind }, @pilot?.id else "")
  live offered = @found else []
  live hand_point = on_ladders(plan, @hand_amounts)
  live chosen = if @is_by_hand { @hand_point } else { chosen_offer(@offered, @pressed_offer) }

  fn expire_old_reading() {
    if @typed is some(last) and last.time_left() <= 0s {
      @wind = none
      @typed = none
      @expired_count += 1
    }
  }

  task watch_reading {
    restart on @typed, tab.visible

    loop {
      expire_old_reading()
      await sleep(1s)
    }
  }

  fn ask_for_card(pilot: Text) {
    (some(reading), some(last)) =
      (@wind, @typed) else fail calls.invalid("Enter a wind from 0 to 40 m/s.")

    point = @chosen else fail calls.invalid("There's no flight to issue a card for.")

    // With no signal, the page goes on trying, but mustn't once the reading is old.
    _ = await calls.with_timeout(last.time_left(), () => {
      await Server.field.issue(point, reading, pilot)
    })
  }

  <form
    class="card field-form"
    on.submit={
      // A phone that has just woken may take a press before the task has run.
      expire_old_reading()
      // allow(unchecked-edit): this adds a card, and the last pilot is only a suggestion.
      if not @has_expired { await ask_for_card(form) }
    }
  >
    <h2>"Next flight"</h2>
    <div class="pair">
      // The key blanks even text that isn't a number.
      <Field
        key={@expired_count}
        label="Wind now, m/s"
        inputmode="decimal"
        autocomplete="off"
        data-never-store=""
        value={edit @wind}
        on.input={@typed = Typed { at: Clock.now(), monotonic: Clock.monotonic() }}
        required
      />
      <PilotPicker
        label="Pilot"
        pilots={choices.pilots}
        chosen={@pilot_id}
        on.choose={field_visit.choose_pilot(value)}
      />
    </div>
    if @has_expired {
      <p class="alert warning" role="status">"That reading is too old. Read the wind again."</p>
    } else if @wind is none {
      <p class="empty">
        "Enter the wind, gusts included, to see what can be flown. "
        "Use a number from 0 to 40 with one decimal place at most."
      </p>
    } else if @pilot is none {
      <p class="empty">"Choose a pilot, to see what they can fly."</p>
    } else if not @is_by_hand and @found is not none and @offered.is_empty() {
      <p class="alert warning">"Nothing can be flown in this wind. Wait for it to drop."</p>
    }
    <label>
      <input type="checkbox" role="switch" data-never-store="" checked={edit @is_by_hand}/>
      "Pick a flight by hand"
    </label>
    if @is_by_hand and @hand_point is some(point) {
      <StepPickers plan={plan} point={point} amounts={edit @hand_amounts}/>
    }
    <OfferButtons offers={@offered} pressed={edit @pressed_offer}/>
    if @is_by_hand and @chosen is some(point) and @wind is some(reading) and @pilot is some(flier) {
      <CheckedPick point={point} wind={reading} pilot={flier.id}/>
    } else {
      // This can be pressed with no wind, so that the form points to a reading that doesn't fit.
      <CardButton disabled={@wind is not none and (@chosen is none or @pilot is none)}/>
    }
  </form>
}
