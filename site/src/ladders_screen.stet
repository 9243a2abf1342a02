// The three ladders, each drawn from the ground up.
import ../../share/ladders { Axis, Ladder, wind_text }
import ../../src/account
import ../../src/parts { NamedPart }
import ../../src/test_plan
import ./layout { Shell }
import ./pieces { AxisIcon, part_name, PartBadges, step_name }

view LaddersScreen() at "/ladders" in Shell {
  live me = await Server.account.me()
  live plan = await Server.test_plan.get()
  live all_parts = await Server.parts.list()

  <title>"Ladders"</title>
  <hgroup>
    <h1>"Ladders"</h1>
    <p>
      "A flight depends on the parts named by its three steps, and by every step below them. "
      "Its wind limit is the lowest of all those steps'."
    </p>
  </hgroup>
  <div class="thirds">
    for axis in Axis.all {
      <div class="card stack {axis.name}">
        <div class="row">
          <h2 class="row"><AxisIcon axis={axis}/>{axis.title}</h2>
          if @me.may_maintain {
            <a
              class="button small end"
              href="/ladders/{axis.name}"
              aria-label="Edit the {axis.name} ladder"
            >
              "Edit"
            </a>
          }
        </div>
        <Steps axis={axis} ladder={@plan.along(axis)} all_parts={@all_parts}/>
      </div>
    }
  </div>
}

view Steps(axis: Axis, ladder: Ladder, all_parts: [NamedPart]) {
  if ladder.steps.is_empty() { <p class="empty">"Not set yet."</p> }
  <ul class="ladder">
    for i, step in reverse ladder.steps {
      <li>
        <div>
          <strong class="amount">{axis.text(step.amount)}</strong>
          <small class="muted">"{step_name(i)} · wind to {wind_text(step.max_wind)}"</small>
        </div>
        if not step.parts.is_empty() {
          <PartBadges names={step.parts.map(id => part_name(all_parts, id))}/>
        }
      </li>
    }
  </ul>
}
