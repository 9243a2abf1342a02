// What the log exists to prevent, said of the saved rows alone. Every mutation is proved to leave a
// valid State, so these always hold. Don't have them call the code that they judge.
import server/store
import ../share/ladders { Amount, Axis, Ladder, Ladders, Point }
import ./records { Card, Entry }
import ./state { State }

// No flight counts, and no card is open, if one of its parts has been changed since it was issued.
pub proof fn nothing_stale_is_trusted(db: State) {
  require db.is_valid()
  claim if db.open_card is some(card) { is_on_the_same_parts(db, card, []) }
  claim every number: Int {
    if db.log.row(number) is some(flight)
        and flight.ending is :clean
        and flight.late_trouble is none
        and flight.withdrawn_by is none {
      is_on_the_same_parts(db, flight.card, flight.added_parts)
    }
  }

  prove if db.open_card is some(card) {
    db.ladders.start() is some(start) and reaches(card.point, start)
  }
}

// `rules.order_is_recorded` is what makes `changes_before` true.
spec fn is_on_the_same_parts(db: State, card: Card, added_parts: [Text]) -> Bool {
  every number: Int {
    if number > card.changes_before and db.changes.row(number) is some(change) {
      not (card.parts.has(change.part)
        or added_parts.has(change.part)
        or is_named(db.ladders, card.point, change.part))
    }
  }
}

pub spec fn is_named(ladders: Ladders, point: Point, part: Str) -> Bool {
  is_starting_part(ladders, part) or any axis: Axis {
    any step in ladders.along(axis).steps {
      step.amount <= point.along(axis) and step.parts.has(part)
    }
  }
}

// Whatever its figures, no flight counts once a part on a starting level has been changed.
pub proof fn no_flight_outlasts_a_starting_part(db: State, flight: Int, change: Int) {
  require db.is_valid()
  claim if db.log.row(flight) is some(entry) and db.changes.row(change) is some(logged) {
    if change > entry.card.changes_before and is_starting_part(db.ladders, logged.part) {
      not entry.counts()
    }
  }
}

spec fn is_starting_part(ladders: Ladders, part: Str) -> Bool {
  any axis: Axis {
    ladders.along(axis).steps.first() is some(start) and start.parts.has(part)
  }
}

// No card is open whose wind, or whose limit, is more than a step that it passes through allows.
pub proof fn no_card_has_too_much_wind(db: State, axis: Axis) {
  require db.is_valid()
  claim if db.open_card is some(card) {
    every step in db.ladders.along(axis).steps {
      if step.amount <= card.point.along(axis) { card.wind <= card.max_wind <= step.max_wind }
    }
  }
}

// No card is open for a pilot who's retired or isn't on the roster, or beyond their experience.
pub proof fn no_card_is_too_much_for_its_pilot(db: State) {
  require db.is_valid()
  claim if db.open_card is some(card) {
    db.issued_to.row(card.number) is some(pilot_id)
      and is_flying(db, pilot_id)
      and is_within_experience(db, pilot_id, card.point)
  }
}

pub spec fn is_flying(db: State, pilot_id: Str) -> Bool {
  db.roster.row(pilot_id) is some(listed) and not listed.is_retired
}

// The point is within a step of the starting level, or of a single flight in the pilot's
// experience.
pub spec fn is_within_experience(db: State, pilot_id: Str, point: Point) -> Bool {
  (db.ladders.start() is some(level) and db.ladders.is_within_a_step(level, point))
    or any number: Int {
      experience_from(db, pilot_id, number) is some(flown)
        and db.ladders.is_within_a_step(flown, point)
    }
}

// A card's flight, if this pilot flew it cleanly, and trouble has never been reported on it.
pub spec fn experience_from(db: State, pilot_id: Str, number: Int) -> Point? {
  flight = try db.log.row(number)
  is_theirs = db.issued_to.row(number) == pilot_id
  if is_theirs and flight.ending is :clean and flight.late_trouble is none {
    flight.card.point
  } else {
    none
  }
}

// No card is open if it goes past trouble that hasn't been dealt with.
pub proof fn no_card_goes_past_trouble(db: State) {
  require db.is_valid()
  claim if db.open_card is some(card) { is_clear_of_trouble(db, card.point) }
}

pub spec fn is_clear_of_trouble(db: State, point: Point) -> Bool {
  every number: Int {
    if db.log.row(number) is some(entry) and is_uncleared(db.log, entry) {
      not is_past(db.ladders, entry.card.point, point)
    }
  }
}

pub spec fn is_within_caps(db: State, point: Point) -> Bool {
  every number: Int {
    if db.log.row(number) is some(entry) and is_uncleared(db.log, entry) {
      not is_above_cap(db.ladders, db.log, entry.card, point)
    }
  }
}

// On the ladder that the troubled card marked as new, the point is above the step where that's
// flown again, and above every flight that counts. Trouble that's beyond the ladders sets no cap.
pub spec fn is_above_cap(
  ladders: Ladders,
  log: store.Table<Int, Entry>,
  trouble: Card,
  point: Point,
) -> Bool {
  opaque
  axis = trouble.step_up?.axis else return false
  can_be_flown_again(ladders, trouble.point)
    and (any step in ladders.along(axis).steps {
      step.amount >= trouble.point.along(axis) and point.along(axis) > step.amount
    })
    and not has_been_reached(log, axis, point.along(axis))
}

pub spec fn can_be_flown_again(ladders: Ladders, trouble: Point) -> Bool {
  every axis: Axis {
    any step in ladders.along(axis).steps { step.amount >= trouble.along(axis) }
  }
}

pub spec fn has_been_reached(log: store.Table<Int, Entry>, axis: Axis, amount: Amount) -> Bool {
  any number: Int {
    log.row(number) is some(flight) and flight.counts() and flight.card.point.along(axis) >= amount
  }
}

// On this ladder, no uncleared trouble would be flown again beyond its own figure.
pub spec fn moves_no_retry(log: store.Table<Int, Entry>, axis: Axis, ladder: Ladder) -> Bool {
  every number: Int {
    if log.row(number) is some(entry) and is_uncleared(log, entry) {
      figure = entry.card.point.along(axis)
      (any step in ladder.steps { step.amount == figure })
        or every step in ladder.steps { step.amount < figure }
    }
  }
}

// Whether a card has trouble that no change has withdrawn, and no flight has cleared.
pub spec fn is_uncleared(log: store.Table<Int, Entry>, entry: Entry) -> Bool {
  (entry.ending is :troubled or entry.late_trouble is not none)
    and entry.withdrawn_by is none
    and every number: Int {
      if log.row(number) is some(flight) { not clears(flight, entry) }
    }
}

pub spec fn was_issued(db: State, card: Card) -> Bool {
  db.open_card == card or db.log.row(card.number)?.card == card
}

// `rules.hand_over_is_true` is what makes a hand-over's two cards consecutive.
pub spec fn was_handed_over(db: State, number: Int) -> Bool {
  (db.open_card is some(next) and next.number == number + 1 and next.hand_over is not none)
    or any later: Int {
      later == number + 1 and db.log.row(later) is some(next) and next.card.hand_over is not none
    }
}

// The flight was issued after the trouble, went as fast, high and far, and had none of its own.
pub spec fn clears(flight: Entry, trouble: Entry) -> Bool {
  is_later = match trouble.late_trouble {
    some(report) => flight.card.number > report.last_card
    none => flight.card.number > trouble.card.number
  }

  is_later
    and flight.ending is :clean
    and flight.late_trouble is none
    and reaches(flight.card.point, trouble.card.point)
}

// The point matches the trouble on every ladder, and on one of them a lower step would do too.
pub spec fn is_past(ladders: Ladders, trouble: Point, point: Point) -> Bool {
  reaches(point, trouble) and any axis: Axis {
    any step in ladders.along(axis).steps {
      step.amount >= trouble.along(axis) and point.along(axis) > step.amount
    }
  }
}

spec fn reaches(point: Point, other: Point) -> Bool {
  other.speed <= point.speed and other.height <= point.height and other.distance <= point.distance
}
