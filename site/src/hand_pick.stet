// Picking the next flight by hand, a step of each ladder, in place of an offer.
import ../../share/ladders { Amount, Axis, Ladders, Point, point_by, Wind }
import ../../src/field
import ./offers { OfferBox }
import ./pieces { CardButton }

// A ladder is at its start until a step is picked, and again if an edit removes that step.
pub fn on_ladders(plan: Ladders, picked: Map<Axis, Amount>) -> Point? {
  point_by(axis => {
    ladder = plan.along(axis)
    if picked.get(axis) is some(amount) and ladder.has(amount) { return amount }
    ladder.steps.first()?.amount
  })
}

pub view StepPickers(plan: Ladders, point: Point, edit amounts: Map<Axis, Amount>) {
  <div class="picks">
    for axis in Axis.all {
      <label>
        {axis.title}
        <select data-never-store="" value={point.along(axis)} on.change={@amounts[axis] = value}>
          for step in plan.along(axis).steps key step.id {
            <option value={step.amount}>{axis.text(step.amount)}</option>
          }
        </select>
      </label>
    }
  </div>
}

// What the rules make of a flight that's picked by hand, and the button that asks for its card.
pub view CheckedPick(point: Point, wind: Wind, pilot_id: Str) {
  live verdict = Server.field.check(point, wind, pilot_id)

  <div class="verdict" role="status">
    match @verdict {
      some(:allowed(offer)) => <OfferBox offer={offer}/>
      some(:refused(reason)) => <p class="alert warning">{reason}</p>
      none => {}
    }
  </div>
  <CardButton disabled={@verdict is not some(:allowed(_))}/>
}
