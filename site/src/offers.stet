// The flights that are offered for the next card.
import ../../share/ladders { Point, wind_text }
import ../../src/field { Offer }

// The flight that was pressed, while that's still on offer, or else the suggested one.
pub fn chosen_offer(offers: [Offer], pressed: Point?) -> Point? {
  (offers.first_where(offer => offer.point == pressed) else offers.first())?.point
}

pub view OfferButtons(offers: [Offer], edit pressed: Point?) {
  <div class="offers">
    for i, offer in offers key offer.point.text() {
      <button
        type="button"
        class="plain offer"
        aria-pressed={chosen_offer(offers, @pressed) == offer.point}
        on.click={@pressed = offer.point}
      >
        <OfferText offer={offer} is_first={i == 0}/>
      </button>
    }
  </div>
}

// An offer that's only there to be read.
pub view OfferBox(offer: Offer) {
  <div class="offer"><OfferText offer={offer} is_first={false}/></div>
}

view OfferText(offer: Offer, is_first: Bool) {
  basis: Text = if offer.builds_on is some(number) { "card {number}" } else { "the starting level" }

  <span class="row">
    <strong>
      match offer.purpose {
        :retry(number) => "Fly card {number} again"
        :step(axis) => "One step {axis.further}"
        :repeat => "Nothing new"
      }
    </strong>
    if is_first { <span class="badge primary end">"Suggested"</span> }
  </span>
  <span class="point">{offer.point.text()}</span>
  if offer.new_for_pilot is some(axis) {
    <span class="for-pilot">"The {axis.name} is new for the pilot"</span>
  }
  <small class="muted">"Builds on {basis} · wind to {wind_text(offer.max_wind)}"</small>
}
