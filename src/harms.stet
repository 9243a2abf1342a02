// What the log exists to prevent, said of the saved rows alone. Every mutation is proved to leave a
// valid State, so these always hold. Don't have them call the code that they judge.
import ../share/ladders { Axis, Ladders, Point }
import ./records { Card }
import ./state { State }

// No flight counts, and no card is open, if one of its parts has been changed since it was issued.
pub proof fn nothing_stale_is_trusted(db: State) {
  require db.is_valid()
  claim if db.open_card is some(card) { is_on_the_same_parts(db, card, []) }
  claim every number: Int {
    if db.log.row(number) is some(flight)
        and flight.ending is :clean
        and flight.late_trouble is none
        and flight.withdrawn_by is none {
      is_on_the_same_parts(db, flight.card, flight.added_parts)
    }
  }
}

// `rules.order_is_recorded` is what makes `changes_before` true.
spec fn is_on_the_same_parts(db: State, card: Card, added_parts: [Text]) -> Bool {
  every number: Int {
    if number > card.changes_before and db.changes.row(number) is some(change) {
      not (card.parts.has(change.part)
        or added_parts.has(change.part)
        or is_named(db.ladders, card.point, change.part))
    }
  }
}

pub spec fn is_named(ladders: Ladders, point: Point, part: Str) -> Bool {
  any axis: Axis {
    any step in ladders.along(axis).steps {
      step.amount <= point.along(axis) and step.parts.has(part)
    }
  }
}
