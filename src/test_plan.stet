// The ladders that the chief engineer sets.
import calls { Edit }
import server/backend { Tx, User }
import ../share/ladders { Axis, first_out_of_order, Ladder, Ladders, max_steps, Step }
import ./access
import ./logbook
import ./state { State }

// A ladder as it's typed, which may be out of order.
pub data LadderForm { steps: List<Step> }

export query get(user: User, db: State) -> Ladders {
  access.permit(user.role, :read_records)
  db.ladders
}

export mutation save(
  edit db: State,
  edit tx: Tx,
  axis: Axis,
  typed: Edit<LadderForm>,
) -> LadderForm {
  access.permit(tx.role, :maintain)
  form = typed.over(LadderForm { steps: db.ladders.along(axis).steps })
  ladder = checked_ladder(db, axis, form.steps)
  if ladder != db.ladders.along(axis) {
    logbook.set_ladder(edit db, axis, ladder, logbook.stamp(tx))
  }

  form
}

fn checked_ladder(db: State, axis: Axis, steps: [Step]) -> Ladder {
  if steps.is_empty() { fail calls.invalid("A ladder needs a starting level.") }
  if steps.size > max_steps {
    fail calls.invalid("A ladder can have {max_steps} steps at most, counting its starting level.")
  }

  if first_out_of_order(steps) is some(i) {
    fail calls.invalid(
      "Enter more than {axis.text(steps[i - 1].amount)}.",
      field: "steps[{i}].amount",
    )
  }

  if steps.any(step => step.parts.any(id => not db.parts.has(id))) {
    fail calls.invalid("A step names a part that has been removed. Take it off, and save again.")
  }

  has_repeats = Set.of(steps.map(step => step.id)).size < steps.size
    or steps.any(step => Set.of(step.parts).size < step.parts.size)
  if has_repeats {
    fail calls.invalid("A step or one of its parts is listed twice.")
  }

  Ladder { steps }
}
