// The form in which the crew ask for the next flight's card. It needs a wind, a pilot and a flight.
import calls
import ../../share/ladders { Amount, Axis, Ladders, Point }
import ../../src/field { PilotId }
import ../../src/pilots { Choices }
import ./hand_pick { CheckedPick, on_ladders, StepPickers }
import ./next_pilot { NextPilotPicker }
import ./offers { chosen_offer, OfferButtons }
import ./pieces { CardButton }
import ./wind_reading { Reading, WindField }

pub view NewCardForm(choices: Choices, plan: Ladders) {
  var reading = Reading.blank()
  live wind = @reading.wind
  live pilot = next_pilot.among(choices)

  var is_by_hand = false
  var picked_steps = Map<Axis, Amount>()
  var pressed_offer: Point? = none
  live offered = Server.field.offers(if @is_by_hand { none } else { @wind }, @pilot?.id else "")
  live flight = if @is_by_hand {
    on_ladders(plan, @picked_steps)
  } else {
    chosen_offer(@offered else [], @pressed_offer)
  }

  fn ask_for_card(pilot: PilotId) {
    (some(wind_now), some(time_left)) =
      (@wind, @reading.time_left()) else fail calls.invalid("Enter a wind from 0 to 40 m/s.")

    point = @flight else fail calls.invalid("There's no flight to issue a card for.")

    // With no signal, the page goes on trying, but mustn't once the reading is old.
    _ = await calls.with_timeout(time_left, () => {
      await Server.field.issue(point, wind_now, pilot)
    })
  }

  <form
    class="card field-form"
    on.submit={
      // A phone that has just woken may take a press before the field has blanked itself.
      if @reading.is_due_to_expire() { @reading.expire() }
      // allow(unchecked-edit): this adds a card, and the last pilot is only a suggestion.
      if not @reading.has_expired() { await ask_for_card(form) }
    }
  >
    <h2>"Next flight"</h2>
    <div class="pair">
      <WindField reading={edit @reading}/>
      <NextPilotPicker choices={choices}/>
    </div>
    if @reading.has_expired() {
      <p class="alert warning" role="status">"That reading is too old. Read the wind again."</p>
    } else if @wind is none {
      <p class="empty">
        "Enter the wind, gusts included, to see what can be flown. "
        "Use a number from 0 to 40 with one decimal place at most."
      </p>
    } else if @pilot is none {
      <p class="empty">"Choose a pilot, to see what they can fly."</p>
    } else if not @is_by_hand and @offered is some([]) {
      <p class="alert warning">"Nothing can be flown in this wind. Wait for it to drop."</p>
    }
    <label>
      <input type="checkbox" role="switch" data-never-store="" checked={edit @is_by_hand}/>
      "Pick a flight by hand"
    </label>
    if @is_by_hand and @flight is some(point) {
      <StepPickers plan={plan} point={point} amounts={edit @picked_steps}/>
    }
    <OfferButtons offers={@offered else []} pressed={edit @pressed_offer}/>
    if @is_by_hand and @flight is some(point) and @wind is some(wind) and @pilot is some(pilot) {
      <CheckedPick point={point} wind={wind} pilot_id={pilot.id}/>
    } else {
      // This can be pressed with no wind, so that the form points to a reading that doesn't fit.
      <CardButton disabled={@wind is not none and (@flight is none or @pilot is none)}/>
    }
  </form>
}
