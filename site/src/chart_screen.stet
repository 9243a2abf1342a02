// The first screen: what has been proven, and what's back in doubt.
import icons { Icon }
import router
import ../../share/ladders { plain }
import ../../src/account { Me }
import ../../src/chart { Chart, LadderChart, Standing }
import ../../src/example_plan
import ./envelope { Envelope }
import ./keep_fresh { KeepFresh }
import ./layout { Shell }
import ./pieces { AxisIcon }

view ChartScreen() at "/" in Shell {
  live me = await Server.account.me()
  live found = await Server.chart.get()

  <title>"What we've proven"</title>
  if @found?.next is not none { <KeepFresh/> }
  <header>
    <hgroup>
      <h1>"What we've proven"</h1>
      <p>"Clean flights, on the parts that the aircraft has today."</p>
    </hgroup>
    if @me.may_fly and @found is some(shown) {
      <a class="button primary" href="/field">
        if shown.next is some(card) { "Go to card {card.number}" } else { "Get the next card" }
      </a>
    }
  </header>
  if @found is some(shown) {
    <div class="thirds">
      for ladder in shown.ladders key ladder.axis { <LadderProgress ladder={ladder}/> }
    </div>
    <Envelope shown={shown}/>
    <Outlook shown={shown}/>
  } else {
    <NotSetUp me={@me}/>
  }
  if not @me.may_fly {
    <p class="muted">"You're a supporter. To join the crew, ask the chief engineer."</p>
  }
}

table describe(standing: Standing) -> Str {
  :start    => "starting level"
  :proven   => "proven"
  :in_doubt => "back in doubt"
  :unproven => "not proven"
}

view LadderProgress(ladder: LadderChart) {
  axis = ladder.axis
  steps = ladder.rungs[1..]
  doubted = steps.count(rung => rung.standing is :in_doubt)

  <div class="card progress {axis.name}">
    <h2 class="row"><AxisIcon axis={axis}/>{axis.title}</h2>
    <strong class="best">
      if ladder.best is some(best) { "{axis.text(best)}" } else { "—" }
    </strong>
    <ol class="rungs">
      for i, rung in ladder.rungs key i {
        <li class="mark-{rung.standing.name}">
          {plain(rung.amount)}<span class="sr-only">" {describe(rung.standing)}"</span>
        </li>
      }
    </ol>
    <small class="muted">
      "{steps.count(rung => rung.standing is :proven)} of {steps.size.with_noun("step", "steps")} proven"
      if doubted > 0 { ", " <b class="warning">"{doubted} back in doubt"</b> }
      ", not counting the start"
    </small>
  </div>
}

view Outlook(shown: Chart) {
  <div class="thirds outlook">
    <div class="card stack">
      <h2 class="row"><Icon name={icons.plane}/>"Next flight"</h2>
      if shown.next is some(card) {
        <p><b>"Card {card.number}: "</b>{card.point.text()}</p>
      } else {
        <p class="muted">"No card is open."</p>
      }
    </div>
    <div class="card stack">
      <h2 class="row"><Icon name={icons.wrench}/>"Back in doubt"</h2>
      for doubt in shown.doubts key doubt.part {
        <p><b>"{doubt.part} changed: "</b>{doubt.flights.with_noun("flight", "flights")}</p>
      }
      if shown.doubts.is_empty() { <p class="muted">"Nothing is in doubt."</p> }
    </div>
    <div class="card stack">
      <h2 class="row"><Icon name={icons.triangle_alert}/>"Trouble to clear"</h2>
      for flight in shown.troubles key flight.number {
        <p>
          <b>"Card {flight.number}: "</b>{flight.point.text()}
          if flight.is_beyond_ladders { ", which is beyond the ladders" }
        </p>
      }
      if shown.troubles.is_empty() { <p class="muted">"There's none."</p> }
    </div>
  </div>
}

view NotSetUp(me: Me) {
  if me.may_maintain {
    <div class="card stack">
      <h2>"Before the first flight"</h2>
      <ol>
        <li><a href="/parts">"List the parts"</a>" that a flight depends on."</li>
        <li><a href="/ladders">"Set the ladders"</a>" for speed, height and distance."</li>
        <li><a href="/people">"Choose the crew"</a>", who get the cards and record them."</li>
      </ol>
      <div class="row">
        <button
          on.click={
            await Server.example_plan.load()
            router.push("/ladders")
          }
        >
          "Start from an example"
        </button>
        <small class="muted">
          "Its figures are made up, so replace them with your aircraft's."
        </small>
      </div>
    </div>
  } else {
    <p class="empty">"The chart begins when the chief engineer has set all three ladders."</p>
  }
}
