// The screen that the crew keep open at the field.
import icons { Icon }
import ../../share/ladders { Ladders }
import ../../src/cards { Sheet }
import ../../src/pilots { Choices }
import ../../src/test_plan
import ./field_visit
import ./hand_over_form { HandOverForm }
import ./keep_fresh { KeepFresh }
import ./layout { Shell }
import ./new_card_form { NewCardForm }
import ./next_pilot
import ./old_wind_warning { OldWindWarning }
import ./presses { FollowCard }
import ./result_form { ResultForm }
import ./test_card { TestCard }

view FieldScreen() at "/field" in Shell {
  live latest = await Server.cards.latest()
  live plan = await Server.test_plan.get()
  live choices = await Server.pilots.choices()

  task forget_chosen_pilot {
    run while @latest.open is not none

    next_pilot.forget_choice()
  }

  <title>"At the field"</title>
  <KeepFresh/>
  <FollowCard open={@latest.open?.number}/>
  <h1 id="field-top">"At the field"</h1>

  // This stays beside the next card, for anyone who last saw the old one.
  if @latest.previous is some(card) and card.status is :withdrawn {
    <div class="alert danger" role="alert">
      <Icon name={icons.octagon_x}/>
      <p><strong>"Card {card.number} is withdrawn. Don't fly it. "</strong>{card.reason}</p>
    </div>
  }
  if @latest.open is some(card) {
    <OldWindWarning card={card}/>
    for caution in @latest.cautions key caution.card {
      <div class="alert warning">
        <Icon name={icons.triangle_alert}/>
        <p><strong>"Card {caution.card} had trouble here. "</strong>{caution.notes.join(" ")}</p>
      </div>
    }
    <div class="main-and-side">
      <TestCard card={card}/>
      <div class="stack">
        <ResultForm number={card.number}/>
        others = @choices.pilots.filter(pilot => pilot.id != card.pilot_id)
        if not others.is_empty() {
          <HandOverForm key={card.number} number={card.number} others={others}/>
        }
      </div>
    </div>
  } else if @plan.start() is none {
    <p class="empty">"There are no cards until the chief engineer has set all three ladders."</p>
  } else {
    <BetweenFlights previous={@latest.previous} choices={@choices} plan={@plan}/>
  }
}

view BetweenFlights(previous: Sheet?, choices: Choices, plan: Ladders) {
  <div class="halves">
    if choices.pilots.is_empty() {
      <p class="empty">
        "There's no pilot to choose. Ask the chief engineer to add one to the roster."
      </p>
    } else {
      <NewCardForm key={field_visit.number} choices={choices} plan={plan}/>
    }
    if previous is some(card) {
      <div class="stack">
        <TestCard card={card}/>
        <p class="muted">
          if card.status is not :withdrawn { "{card.reason} " }
          <a href="/log/{card.number}">"Read its notes, or report trouble."</a>
        </p>
      </div>
    }
  </div>
}
