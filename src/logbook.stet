// The changes that can be made to the club's records. The exports say who may make each.
import calls
import server/backend { Tx }
import ../share/ladders { Axis, Ladder, Point, Wind }
import ./records { Card, Ending, Entry, Stamp, StepUp }
import ./state { State }

pub fn stamp(tx: Tx) -> Stamp { Stamp { user_id: tx.user_id, at: tx.now } }

// Returns the new card's number.
pub fn issue_card(edit db: State, point: Point, wind: Wind, issued: Stamp) -> Int {
  if db.open_card is some(open) {
    fail calls.invalid("Card {open.number} is already open. Record it or scrub it first.")
  }

  known = db.evidence()
  clearance = known.clear(db.ladders, point, wind) catch refusal {
    fail calls.invalid(refusal.message())
  }

  number = db.log.size() + 1
  db.open_card = Card {
    number,
    point,
    wind,
    max_wind: clearance.max_wind,
    builds_on: clearance.builds_on,
    step_up: if known.proves(point) { none } else { step_up(clearance.from, point) },
    parts: db.ladders.parts_for(point),
    changes_before: 0,
    issued,
  }

  number
}

fn step_up(from: Point, to: Point) -> StepUp? {
  axis = try Axis.all.first_where(it => to.along(it) > from.along(it))
  StepUp { axis, from: from.along(axis) }
}

// Moves the open card, if there is one, to the log.
pub fn close_card(edit db: State, ending: Ending, ended: Stamp) {
  card = db.open_card.take() else return
  db.log.insert(card.number, Entry { card, ending, ended })
}

pub fn set_ladder(edit db: State, axis: Axis, ladder: Ladder, changed: Stamp) {
  close_card(edit db, :ladder_changed, changed)
  db.ladders.set(axis, ladder)
}
