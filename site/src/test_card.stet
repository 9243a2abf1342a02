// A test card, drawn large enough to read outdoors.
import locale
import ../../share/ladders { Axis, plain, wind_text }
import ../../src/cards { Sheet }
import ./pieces { AxisIcon, PartBadges }

pub view TestCard(card: Sheet) {
  <article class="card test-card is-{card.status.name}" aria-label="Card {card.number}">
    <div class="top">
      <div class="title">
        <h2>"Test card {card.number}"</h2>
        if card.handed_from is some(number) {
          <small class="muted">"Handed over from card {number}."</small>
        }
      </div>
      <strong class="stamp {card.status.tone}">{card.status.label}</strong>
    </div>
    <dl class="figures">
      for axis in Axis.all {
        <div class.is-new={card.step_up?.axis == axis or card.pilot_step?.axis == axis}>
          <dt><AxisIcon axis={axis}/>{axis.title}</dt>
          <dd class="figure">{plain(card.point.along(axis))}<small>" {axis.unit}"</small></dd>
          if card.step_up is some(step) and step.axis == axis {
            <dd class="step-up">"Up from {axis.text(step.from)}"</dd>
          }
          if card.pilot_step?.axis == axis { <dd class="step-up">"New for the pilot"</dd> }
        </div>
      }
    </dl>
    <dl class="facts">
      <div><dt>"Pilot"</dt><dd>{card.pilot_name}</dd></div>
      <div><dt>"Wind"</dt><dd>"{wind_text(card.wind)}, limit {wind_text(card.max_wind)}"</dd></div>
      <div>
        <dt>"Builds on"</dt>
        <dd>
          if card.builds_on is some(number) {
            <a href="/log/{number}">"Card {number}"</a>
          } else {
            "The starting level"
          }
        </dd>
      </div>
      <div><dt>"Issued"</dt><dd>{locale.date_time(card.issued_at)}</dd></div>
      <div class="parts"><dt>"Depends on"</dt><dd><PartBadges names={card.parts}/></dd></div>
    </dl>
  </article>
}
